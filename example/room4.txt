class: Room 4
child: Mia Chen | Room 4
child: Sam Doyle | Room 4

adult: Wei Chen | father, 555-0101
adult: Grace Chen | grandmother, 555-0142
adult: Ana Doyle | mother, 555-0177
adult: Rick Doyle

weekly: Mia Chen | Mon to Fri | Wei Chen
weekly: Mia Chen | Tue | Grace Chen
weekly: Sam Doyle | Mon, Wed to Fri | Ana Doyle
weekly: Sam Doyle | Tue | Rick Doyle
never: Sam Doyle | Rick Doyle
