# One scale on each line, from its weakest term to its strongest.
# Put < between grades, and = between terms of the same grade.
pace: weak = subdued < slight < modest < moderate < solid < strong = robust < very strong
degree: slightly = marginally < somewhat = modestly < moderately < notably = considerably < significantly = substantially < sharply
level: low < somewhat elevated < elevated = high < very high
likelihood: unlikely < possible < likely = probable < very likely = highly likely
commitment: may = might = could < is prepared to < expects to = intends to < will
attention: attentive < highly attentive
support: a few < some < several < many < most < almost all
