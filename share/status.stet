// Where a senior's week stands. Those that most need a call come first.
pub table Status | label: Str      | tone: Literal {
  call_back      | "Call back"     | "danger"
  started        | "In progress"   | "warning"
  to_call        | "To call"       | "hue-1"
  nothing_fits   | "Nothing fits"  | "danger"
  no_menu        | "No menu yet"   | ""
  not_confirmed  | "Not confirmed" | "danger"
  missed         | "No order"      | ""
  confirmed      | "Confirmed"     | "success"
  skipped        | "Skipping"      | ""
}

pub fn Status.needs_call(self) -> Bool { self is :call_back | :started | :to_call }
