test fitted {
  ["socket 6 m", "junction 5 m"], 24 => "socket 6 m, junction 5 m"
  ["socket 6 m", "junction 5 m"], 23 => "socket 6 m, …"
  ["socket 6 m", "junction 5 m"], 13 => "socket 6 m, …"
  ["socket 6 m", "junction 5 m"], 12 => "…"
}
