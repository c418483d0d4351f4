// The beginnings of permission files, which tests add their own lines to.

// The lines that follow these begin at line 3.
pub const sam = "class: Room 4\nchild: Sam Doyle | Room 4\n"

// The lines that follow these begin at line 6.
pub const sam_with_ana = sam + "adult: Ana\nadult: Jo\nweekly: Sam Doyle | Tue | Ana\n"

// The lines that follow these begin at line 4.
pub const sam_and_ada = sam + "child: Ada Doyle | Room 4\n"

// The lines that follow these begin at line 12.
pub const chens_and_sam = """
  class: Room 4
  child: Mia Chen | Room 4
  child: Leo Chen | Room 4
  child: Sam Doyle | Room 4
  family: Chen family | Mia Chen, Leo Chen
  adult: Wei Chen | father
  adult: Grace Chen | grandmother
  adult: Tom Reed | neighbor
  adult: Ana Doyle | mother
  weekly: Chen family | Mon to Fri | Wei Chen
  weekly: Sam Doyle | Mon to Fri | Ana Doyle

  """
