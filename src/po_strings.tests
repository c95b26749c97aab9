expect quoted("") == `""`
expect quoted("\u{7}\u{8}\u{C}\n\r\t\u{B}\"\\") == `"\a\b\f\n\r\t\v\"\\"`
expect quoted("„ö” '#\u{1B}\u{2028}") == "\"„ö” '#\u{1B}\u{2028}\""

expect unquoted(`"\a\b\f\n\r\t\v\"\\" "more"`) == ("\u{7}\u{8}\u{C}\n\r\t\u{B}\"\\", 20)
expect unquoted(each(`"`, `"a\`, `"a\"`)) fails :unclosed
expect unquoted(each(`"\0"`, `"\x41"`, `"\'"`, `"\?"`, `"\e"`, `"\ö"`)) fails :unknown_escape
