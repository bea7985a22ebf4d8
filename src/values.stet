// What a report says.

pub type Amount = Int where 0 <= it <= 999_999_999

// A shelter is its code, and an option is its name.
pub type Value = shelter(Text) | number(Amount) | option(Text)

pub type Values = Map<Text, Value>  // by the field's name

pub fn shelter_in(values: Values) -> Text? {
  for _, value in values {
    if value is :shelter(code) { return code }
  }

  none
}

pub fn with_shelter(values: Values, code: Str) -> Values {
  var changed = Values()
  for name, value in values {
    changed[name] = if value is :shelter(_) { :shelter(code) } else { value }
  }

  changed
}
