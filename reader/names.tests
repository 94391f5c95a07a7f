fn parts(field: Str) -> (Text, Text, Bool)? {
  name = try parse(field.char_list())
  (name.surname, name.given_names, name.may_be_cut_short)
}

test parts {
  "ERIKSSON<<ANNA<MARIA<<<<<<<<<<" => ("ERIKSSON", "ANNA MARIA", false)
  "VAN<DER<MUELLEN<<MARTIN<<<<<<<" => ("VAN DER MUELLEN", "MARTIN", false)
  "ARKFREITH<<<<<<<<<<<<<<<<<<<<<" => ("ARKFREITH", "", false)
  "<<SATRIYA<SUDARPA<<<<<<<<<<<<<" => ("", "SATRIYA SUDARPA", false)
  "PAPANDROPOULOUS<<JONATHON<ALE<" => ("PAPANDROPOULOUS", "JONATHON ALE", false)
  "PAPANDROPOULOUS<<JONATHON<ALEC" => ("PAPANDROPOULOUS", "JONATHON ALEC", true)
  "BENNELONG<WOOLOOMOOLOO<WARR<<D" => ("BENNELONG WOOLOOMOOLOO WARR", "D", true)
  "WOLFESCHLEGELSTEINHAUSENBERGER" => ("WOLFESCHLEGELSTEINHAUSENBERGER", "", true)
  "<<<<<<<<<<<<<<<<<<<<<<<<<<<<<<" => none
  "ERIKSSON<<ANN4<<<<<<<<<<<<<<<<" => none
  "ERIKSSON<<ANNA<<<<<<<E<<<<<<<<" => none
  "ERIKSSON<<<NNA<<<<<<<<<<<<<<<<" => none
}
