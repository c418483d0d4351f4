# Who may pick up whom. GRAMMAR.md describes each kind of line.
class: Room 4
class: Kindergarten

# The Chens
child: Mia Chen | Room 4
child: Leo Chen | Kindergarten
adult: Wei Chen | father, 555-0101
adult: Grace Chen | grandmother, 555-0142
weekly: Mia Chen | Mon to Fri | Wei Chen
weekly: Mia Chen | Tue | Grace Chen
weekly: Leo Chen | Mon to Fri | Wei Chen
only: Leo Chen | 2027-01-11 to 2027-01-15 | Grace Chen

# The Doyles. The prohibition overrides the weekly rule that names Rick.
child: Sam Doyle | Room 4
adult: Ana Doyle | mother, 555-0177
adult: Rick Doyle
weekly: Sam Doyle | Mon, Wed to Fri | Ana Doyle
weekly: Sam Doyle | Tue | Rick Doyle
never: Sam Doyle | Rick Doyle
