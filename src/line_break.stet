pub table LineBreak | text: Str | blank_line: Str {
  lf                | "\n"      | "\n\n"
  crlf              | "\r\n"    | "\r\n\r\n"
}
