// What a report says.

pub type Amount = Int where 0 <= it <= 999_999_999

// A shelter is its code, an option is its name, and a note is its words as they're read. A number
// that's `too_large` for an Amount is only ever asked about, since no field allows it.
pub type Value = shelter(Text) | number(Amount) | option(Text) | note(Text) | too_large

pub type Values = Map<Text, Value>  // by the field's name

pub fn shelter_in(values: Values) -> Text? {
  claim if result is some(found) {
    any _, value in values { value is :shelter(code) and code == found }
  }

  for _, value in values {
    if value is :shelter(code) { return code }
  }

  none
}

// A figure is a field's number or option, whether or not the field allows it.
pub fn has_figure(values: Values) -> Bool {
  values.any((_, value) => value is :number(_) | :too_large | :option(_))
}

pub fn has_note(values: Values) -> Bool { values.any((_, value) => value is :note(_)) }

pub fn without_note(values: Values) -> Values {
  var kept = copy values
  kept.retain((_, value) => value is not :note(_))
  kept
}

// Adds the note that `earlier` has, unless there's one already.
pub fn keeping_note(values: Values, earlier: Values) -> Values {
  var kept = copy values
  for name, value in earlier {
    if value is :note(_) and not kept.has(name) { kept[name] = value }
  }

  kept
}

pub fn with_shelter(values: Values, code: Str) -> Values {
  claim every name: Text {
    if values.get(name) is some(:shelter(_)) {
      result.get(name) is some(:shelter(now)) and now == code
    } else {
      result.get(name) == values.get(name)
    }
  }

  var changed = Values()
  for name, value in values {
    changed[name] = if value is :shelter(_) { :shelter(code) } else { value }
  }

  changed
}

pub spec fn agree_but_for_shelter(a: Values, b: Values) -> Bool {
  every name: Text {
    a.get(name) == b.get(name)
      or (a.get(name) is some(:shelter(_)) and b.get(name) is some(:shelter(_)))
  }
}

pub fn differ_only_in_shelter(a: Values, b: Values) -> Bool {
  claim result == agree_but_for_shelter(a, b)

  b.all((name, _) => a.has(name)) and a.all((name, value) => {
    b.get(name) == value or (value is :shelter(_) and b.get(name) is some(:shelter(_)))
  })
}
