test trailing_name {
  "Ann url=", false  => ("Ann ", "url")
  "[x:url=", false   => ("[", "x:url")
  "Ann url", false   => none
  "Ann url =", false => none
  "Ann url= ", false => none
  "Ann url = ", true => ("Ann ", "url")
  "Ann, =", true     => none
}
