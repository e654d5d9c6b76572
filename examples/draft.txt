Monetary Policy Statement

Recent indicators suggest that economic activity has been expanding at a solid pace. Job gains have been moderate, and the unemployment rate has remained low. Inflation has eased over the past year but remains somewhat elevated. The Committee remains highly attentive to inflation risks.

The banking system is sound and resilient. Tighter credit conditions for households and businesses are likely to weigh on spending.

The Committee decided to maintain the policy rate at 4-1/4 percent. Bond holdings will continue to run down. It is prepared to adjust the stance of policy if risks emerge that could impede its goals.

Voting for the decision were Ana M. Reyes, Chair; Dr. Okafor; and Mr. Lindqvist.
