// What the file says about a child, and who may take that child on a given date.
import time { Date }
import ./names { Name }

// The note is for the teacher, as in "grandmother, 555-0142". It may be empty.
pub data Adult { name: Name, note: Text = "" }

// These are numbered as `Date.weekday` numbers them, from Monday.
pub type Weekday = Int where 1 <= it <= 7

pub const weekday_names: [Str; 7] = [
  "Monday", "Tuesday", "Wednesday", "Thursday", "Friday", "Saturday", "Sunday",
]

// Both ends are included.
pub data Period { first: Date, last: Date }

// A rule is either the child's own, or for one of their families.
pub type Scope = own | family

pub data WeeklyRule { days: List<Weekday>, adults: List<Adult> }
pub data DatedRule { periods: List<Period>, adults: List<Adult> }

// The weekly rules, the additions and the prohibited adults are the child's and their families'
// together.
pub data Child {
  name: Name,
  classroom: Name,
  weekly_rules: List<WeeklyRule> = [],
  own_exceptions: List<DatedRule> = [],
  family_exceptions: List<DatedRule> = [],
  additions: List<DatedRule> = [],
  prohibited: List<Adult> = [],
}

pub fn DatedRule.covers(self, date: Date) -> Bool {
  claim result == is_dated(self, date)

  @periods.any(period => not date.is_before(period.first) and not period.last.is_before(date))
}

pub fn Child.has_exception(self, date: Date) -> Bool {
  claim result == (any_is_dated(@own_exceptions, date) or any_is_dated(@family_exceptions, date))

  any_covers(@own_exceptions, date) or any_covers(@family_exceptions, date)
}

fn any_covers(dated: [DatedRule], date: Date) -> Bool {
  claim result == any_is_dated(dated, date)

  dated.any(rule => rule.covers(date))
}

// Lists each adult once, in the order that the deciding rules and then the additions name them.
pub fn Child.allowed(self, date: Date) -> List<Adult> {
  // Nobody is allowed who has the name of someone prohibited.
  claim every adult in result {
    every barred in @prohibited { adult.name.key != barred.name.key }
  }

  claim every adult: Adult { result.has(adult) == may_take(adult, self, date) }

  named = @named_by_deciding_rules(date) + named_by(@additions, date)
  without_repeats(named.filter(adult => not @prohibits(adult)))
}

// Those who are allowed only because of an addition.
pub fn Child.added(self, date: Date) -> List<Adult> {
  claim every adult: Adult { result.has(adult) == is_added(adult, self, date) }

  if not any_covers(@additions, date) { return [] }
  decided = Set.of(@named_by_deciding_rules(date).map(adult => adult.name.key))
  prove every key: Text { decided.has(key) == deciding_rules_have_key(key, self, date) }
  @allowed(date).filter(adult => not decided.has(adult.name.key))
}

fn Child.named_by_deciding_rules(self, date: Date) -> List<Adult> {
  claim every adult: Adult { result.has(adult) == deciding_rules_name(adult, self, date) }

  if any_covers(@own_exceptions, date) {
    named_by(@own_exceptions, date)
  } else if any_covers(@family_exceptions, date) {
    named_by(@family_exceptions, date)
  } else {
    @named_weekly(date.weekday())
  }
}

fn Child.prohibits(self, adult: Adult) -> Bool {
  @prohibited.any(barred => barred.name.key == adult.name.key)
}

pub fn without_repeats(adults: [Adult]) -> List<Adult> {
  claim every adult: Adult { result.has(adult) == adults.has(adult) }

  Set.of(adults).keys()
}

fn named_by(dated: [DatedRule], date: Date) -> List<Adult> {
  claim every adult: Adult { result.has(adult) == any_names(dated, adult, date) }

  dated.filter(rule => rule.covers(date)).flat_map(rule => rule.adults)
}

fn Child.named_weekly(self, day: Weekday) -> List<Adult> {
  claim every adult: Adult {
    result.has(adult) == any rule in @weekly_rules { rule.days.has(day) and rule.adults.has(adult) }
  }

  @weekly_rules.filter(rule => rule.days.has(day)).flat_map(rule => rule.adults)
}

pub spec fn may_take(adult: Adult, child: Child, date: Date) -> Bool {
  (every barred in child.prohibited { barred.name.key != adult.name.key })
    and (deciding_rules_name(adult, child, date) or any_names(child.additions, adult, date))
}

pub spec fn is_added(adult: Adult, child: Child, date: Date) -> Bool {
  may_take(adult, child, date) and not deciding_rules_have_key(adult.name.key, child, date)
}

pub spec fn deciding_rules_have_key(key: Str, child: Child, date: Date) -> Bool {
  any adult: Adult {
    adult.name.key == key and deciding_rules_name(adult, child, date)
  }
}

// The order of precedence, as GRAMMAR.md gives it.
pub spec fn deciding_rules_name(adult: Adult, child: Child, date: Date) -> Bool {
  if any_is_dated(child.own_exceptions, date) {
    any_names(child.own_exceptions, adult, date)
  } else if any_is_dated(child.family_exceptions, date) {
    any_names(child.family_exceptions, adult, date)
  } else {
    any rule in child.weekly_rules { rule.days.has(date.weekday()) and rule.adults.has(adult) }
  }
}

pub spec fn any_is_dated(dated: [DatedRule], date: Date) -> Bool {
  any rule in dated { is_dated(rule, date) }
}

pub spec fn any_names(dated: [DatedRule], adult: Adult, date: Date) -> Bool {
  any rule in dated { is_dated(rule, date) and rule.adults.has(adult) }
}

pub spec fn is_dated(rule: DatedRule, date: Date) -> Bool {
  any period in rule.periods {
    period.first.day_number() <= date.day_number() <= period.last.day_number()
  }
}
