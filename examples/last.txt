Monetary Policy Statement

Recent indicators suggest that economic activity has been expanding at a modest pace. Job gains have been strong, and the unemployment rate has remained low. Inflation remains elevated.

The banking system is sound and resilient. Tighter credit conditions for households and businesses are likely to weigh on spending. The extent of these effects remains uncertain. The Committee remains highly attentive to inflation risks.

The Committee decided to maintain the policy rate at 4-1/4 percent. It may adjust the stance of policy if risks emerge that could impede its goals.

Voting for the decision were Ana M. Reyes, Chair; Dr. Okafor; and Mr. Lindqvist.
