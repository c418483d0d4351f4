# Who may pick up whom. GRAMMAR.md describes each kind of line.
class: Room 4
class: Kindergarten

# The Chens. A rule that names the family is for both children.
child: Mia Chen | Room 4
child: Leo Chen | Kindergarten
family: Chen family | Mia Chen, Leo Chen
adult: Wei Chen | father, 555-0101
adult: Grace Chen | grandmother, 555-0142
weekly: Chen family | Mon to Fri | Wei Chen
weekly: Mia Chen | Tue | Grace Chen
only: Leo Chen | 2027-01-11 to 2027-01-15 | Grace Chen

# On one Thursday, a neighbor may fetch Mia too.
adult: Tom Reed | neighbor, 555-0163
also: Mia Chen | 2027-01-14 | Tom Reed

# The Doyles. The family's prohibition overrides the weekly rule that names Rick.
child: Sam Doyle | Room 4
child: Ada Doyle | Kindergarten
family: Doyle family | Sam Doyle, Ada Doyle
adult: Ana Doyle | mother, 555-0177
adult: Rick Doyle
weekly: Doyle family | Mon, Wed to Fri | Ana Doyle
weekly: Sam Doyle | Tue | Rick Doyle
weekly: Ada Doyle | Tue | Ana Doyle
never: Doyle family | Rick Doyle
