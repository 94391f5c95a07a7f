fn parts(field: Str) -> (Text, Text, Bool)? {
  name = try parse(field.char_list())
  (name.surname, name.given_names, name.may_be_cut_short)
}

test parts {
  "ERIKSSON<<ANNA<MARIA<<<<<<<<<<" => ("ERIKSSON", "ANNA MARIA", false)
  "VAN<DER<MUELLEN<<MARTIN<<<<<<<" => ("VAN DER MUELLEN", "MARTIN", false)
  "ARKFREITH<<<<<<<<<<<<<<<<<<<<<" => ("ARKFREITH", "", false)
  "<<SATRIYA<SUDARPA<<<<<<<<<<<<<" => ("", "SATRIYA SUDARPA", false)
  "PAPANDROPOULOUS<<JONATHON<ALE<" => ("PAPANDROPOULOUS", "JONATHON ALE", false)
  "PAPANDROPOULOUS<<JONATHON<ALEC" => ("PAPANDROPOULOUS", "JONATHON ALEC", true)
  "BENNELONG<WOOLOOMOOLOO<WARR<<D" => ("BENNELONG WOOLOOMOOLOO WARR", "D", true)
  "WOLFESCHLEGELSTEINHAUSENBERGER" => ("WOLFESCHLEGELSTEINHAUSENBERGER", "", true)
  "<<<<<<<<<<<<<<<<<<<<<<<<<<<<<<" => none
  "ERIKSSON<<ANN4<<<<<<<<<<<<<<<<" => none
  "ERIKSSON<<ANNA<<<<<<<E<<<<<<<<" => none
  "ERIKSSON<<<NNA<<<<<<<<<<<<<<<<" => none
}

fn mended_text(field: Str) -> Text { Text.from_chars(mended(field.char_list())) }

test mended_text {
  "ER1K550N<<ANNA<<<<"  => "ERIKSSON<<ANNA<<<<"
  "KIRK<<JAMES<K<<K<KK" => "KIRK<<JAMES<K<<<<<<"
  "KIRK<<<KKK"          => "KIRK<<<<<<"
  "KIRK<<KKKK"          => "KIRK<<KKKK"
  "ANN4<<<E<<"          => "ANN4<<<E<<"
}
