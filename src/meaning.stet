// What a file's lines mean, as SPEC.md and GRAMMAR.md give it. Only claims use these definitions.
// They call none of the code that they judge, so that one slip can't change both.
//
// A child or an adult is given by the key of their name.
import time { Date }
import ./grammar { Content }
import ./names { Name }
import ./rules { Adult, Period }

// Prohibitions override everything, and an exception replaces the weekly rules on its own dates.
pub spec fn allows(lines: [Content], child: Str, adult: Str, date: Date) -> Bool {
  if prohibits(lines, child, adult) {
    false
  } else if has_exception(lines, child, date) {
    exception_names(lines, child, adult, date)
  } else {
    weekly_rule_names(lines, child, adult, date)
  }
}

pub spec fn prohibits(lines: [Content], child: Str, adult: Str) -> Bool {
  any line in lines {
    line is :statement(:prohibition(subject, named))
      and subject.key == child
      and has_name(named, adult)
  }
}

pub spec fn has_exception(lines: [Content], child: Str, date: Date) -> Bool {
  any line in lines {
    line is :statement(:exception(subject, periods, _))
      and subject.key == child
      and has_date(periods, date)
  }
}

pub spec fn exception_names(lines: [Content], child: Str, adult: Str, date: Date) -> Bool {
  any line in lines {
    line is :statement(:exception(subject, periods, named))
      and subject.key == child
      and has_date(periods, date)
      and has_name(named, adult)
  }
}

pub spec fn weekly_rule_names(lines: [Content], child: Str, adult: Str, date: Date) -> Bool {
  any line in lines {
    line is :statement(:weekly(subject, days, named))
      and subject.key == child
      and days.has(date.weekday())
      and has_name(named, adult)
  }
}

// Each of these adults has the name and the note of an `adult` line.
pub spec fn declares_all(lines: [Content], adults: [Adult]) -> Bool {
  every adult in adults {
    any line in lines { line is :statement(:adult(declared)) and declared == adult }
  }
}

pub spec fn has_date(periods: [Period], date: Date) -> Bool {
  any period in periods {
    period.first.day_number() <= date.day_number() <= period.last.day_number()
  }
}

pub spec fn has_name(named: [Name], key: Str) -> Bool {
  any name in named { name.key == key }
}

pub spec fn has_adult(adults: [Adult], key: Str) -> Bool {
  any adult in adults { adult.name.key == key }
}
