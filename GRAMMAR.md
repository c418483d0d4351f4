# The permission file

```text
# Comments begin with a hash.
class: Room 4
child: Mia Chen | Room 4
child: Leo Chen | Room 4
family: Chen family | Mia Chen, Leo Chen
adult: Wei Chen | father, 555-0101
adult: Grace Chen | grandmother
adult: Tom Reed | neighbor
adult: Rick Doyle

weekly: Chen family | Mon to Fri | Wei Chen
weekly: Mia Chen | Tue | Grace Chen
only: Chen family | 2027-01-18 to 2027-01-22, 2027-02-01 | Grace Chen
also: Mia Chen | 2027-01-14 | Tom Reed
never: Chen family | Rick Doyle
```

| Line | Meaning |
|-|-|
| `class: CLASSROOM` | There is such a classroom. |
| `child: CHILD \| CLASSROOM` | There is such a child, in that classroom. |
| `family: FAMILY \| CHILDREN` | There is such a family, with these children in it. A child may be in no family, or in several. One who's listed twice counts once. |
| `adult: ADULT` or `adult: ADULT \| NOTE` | There is such an adult. The note is printed beside the name. |
| `weekly: CHILD \| DAYS \| ADULTS` | A weekly rule. These adults may take the child on these days. A child's weekly rules add up. |
| `only: CHILD \| DATES \| ADULTS` | An exception. On these dates, only these adults may take the child, and the weekly rules don't count. Write `nobody` to allow no one. |
| `also: CHILD \| DATES \| ADULTS` | An addition. On these dates, these adults may take the child too. Any number of additions may share a date, and they add up. |
| `never: CHILD \| ADULTS` | A prohibition. These adults may never take the child, whatever any other line says. |

## Who may take a child
A `weekly`, `only`, `also` or `never` line may name a family in place of the child. It then **reaches**
every child in the family, whatever their classrooms. A child's own line reaches just that child.

The first of these that applies on the date decides:

1. The child's own exception.
2. An exception for one of the child's families.
3. All the weekly rules that reach the child, added up.

So one child's own exception may fall inside the family's, and changes nothing for the others.

The adults of every addition for that date that reaches the child are then added, whichever step
decided, and even to an exception that says `nobody`.

Every prohibition that reaches the child overrides all of that. If it leaves nobody, the child gets a
warning, and the next step isn't tried.

## Lines
The file is UTF-8, and may begin with a byte order mark. A line ends with LF or CR LF, whose LF the
last may leave out. No line, not even a comment, may hold a control character other than a tab, a
Unicode line or paragraph separator, a mark that changes the direction of text, or one of the
private characters U+10FE80 to U+10FEFF, which stand in for bytes that aren't UTF-8.

```text
line      = nothing | "#" comment | statement
statement = "class"  ":" name
          | "child"  ":" name "|" name
          | "family" ":" name "|" names
          | "adult"  ":" name [ "|" note ]
          | "weekly" ":" name "|" days "|" names
          | "only"   ":" name "|" dates "|" ( names | "nobody" )
          | "also"   ":" name "|" dates "|" names
          | "never"  ":" name "|" names
names     = name { "," name }
days      = day [ "to" day ] { "," day [ "to" day ] }
dates     = date [ "to" date ] { "," date [ "to" date ] }
```

- Spaces (tabs and Unicode's other spaces too) may surround any part, and have to surround `to`.
- The quoted words, even in a comment, and the days may be in upper or lower case.
- A **comment** is any text that doesn't hold `never`, `child`, `family`, `weekly`, `only` or `also`,
  even at the end of another word, then any spaces, a colon, and somewhere later a `|`. That could be
  a line whose line break was deleted. Apart from `never`, such a word doesn't count if only `#` signs
  and spaces come before it. So a `#` in front switches off any line but a prohibition. To lift one of
  those, delete its line.
- A **day** is `Monday` to `Sunday`, or its first three letters.
- A **date** is YYYY-MM-DD, and has to be in the calendar.
- A range includes both ends, and can't run backward. The week begins on Monday.
- A range of dates can't cover more than 366 days, counting both ends, since its year may be mistyped.
  Each range is measured alone, so write a longer stretch as several.
- A **note** is any text that isn't empty and has no `|`, `:` or `#`.
- A **name** has no `|`, `:`, `#` or comma, has at least one letter or digit, and isn't `nobody`.
  It matches another if they differ only in case, in the spaces around or the number of spaces
  between words, in `'` against `’`, in invisible characters, or in how an accent is encoded.
  Case pairs I with i, and never with the Turkish ı.

## The whole file
Lines may come in any order. There are three separate sets of names: one for classrooms, one for
children and families, and one for adults. So a child or a family may share a name with an adult.

1. Every name that's used has to be declared by a `class`, `child`, `family` or `adult` line. A
   family can only list children, and never another family.
2. No two declarations in one set may have the same letters and digits, ignoring case and accents.
   Otherwise `José García` could be prohibited and still be allowed as `Jose Garcia`. Tell
   namesakes apart by adding to the name, as in `Sam Lee (aunt)`, or for two children or two
   families, to both names (rule 5). For this rule:
   - đ, ð, ħ, ı, ł, ø and ŧ count as d, d, h, i, l, o and t with an accent.
   - A form such as Ｓ, ² or ™ counts as the letters or digits that it stands for.
   - The vowel points of Arabic, Hebrew and Syriac count as accents. The marks of scripts such as
     Devanagari, Thai and Japanese count as letters.
   - What reads as punctuation isn't a letter: the ʻokina and the other apostrophes, the clicks
     such as ǃ, and Arabic's joining stroke. Nor is a private or unassigned character.
   - A Latin, Greek or Cyrillic letter counts as one in the others that's printed alike, such as
     P, Rho and Er. So do the Arabic, Persian and Urdu forms of yeh, kaf and heh. `look_alike` in
     [src/names.stet](src/names.stet) lists them all.
3. No two of a child's own `only` lines may share a date. Nor may two families' `only` lines that
   reach the same child, or two for one family, even if the child has their own on that date.
4. No `weekly`, `only` or `also` line may name an adult who isn't prohibited for a child whom it
   reaches, but could be taken for one who is, by any line that reaches that child. That means either
   of these:
   - Every word of the prohibited adult's name is somewhere in this adult's name or note, taken
     together, in any order. So if `Rick Doyle` is prohibited, the line can't name
     `Rick Doyle (father)`, `Rick and Ana Doyle` or an `Ana Doyle` whose note is `or Rick`.
   - Every word of this adult's name is in the prohibited adult's name, as when the line names
     `Rick Doyle`, and `Rick Doyle (father)` is prohibited.

   A **word** is a whole run of letters and digits, so Patrick doesn't hold Rick, and O'Neil is two
   words. Rule 2 says what a letter is, and words are compared as names are there. An accent, an
   invisible character or Arabic's joining stroke doesn't end a word.

   To put it right, prohibit both, reword the note, or give each name a word that the other lacks,
   as in `Rick Doyle Sr` and `Rick Doyle Jr`.
5. No child's name may have every word of another child's, in any order, and no family's every word
   of another family's. Otherwise a prohibition that's meant for `Sam Doyle (Room 5)` could land on
   `Sam Doyle`. Words are as in rule 4, and a child isn't compared with a family. To put it right,
   give each name a word that the other lacks, as in `Sam A. Doyle` and `Sam B. Doyle`.
6. There has to be at least one classroom.

A file that breaks anything on this page, even for a date long past, gets no sheets.
