// The specimens that Doc 9303 prints for each layout, and its cards with a longer number.

pub const td1 = """
  I<UTOD231458907<<<<<<<<<<<<<<<
  7408122F1204159UTO<<<<<<<<<<<6
  ERIKSSON<<ANNA<MARIA<<<<<<<<<<
  """

pub const td1_long_number = """
  I<UTOD23145890<7349<<<<<<<<<<<
  7408122F1204159UTO<<<<<<<<<<<6
  ERIKSSON<<ANNA<MARIA<<<<<<<<<<
  """

pub const td2 = """
  I<UTOERIKSSON<<ANNA<MARIA<<<<<<<<<<<
  D231458907UTO7408122F1204159<<<<<<<6
  """

pub const td2_long_number = """
  I<UTOERIKSSON<<ANNA<MARIA<<<<<<<<<<<
  D23145890<UTO7408122F12041597349<<<2
  """

pub const td3 = """
  P<UTOERIKSSON<<ANNA<MARIA<<<<<<<<<<<<<<<<<<<
  L898902C36UTO7408122F1204159ZE184226B<<<<<10
  """

pub const mrv_a = """
  V<UTOERIKSSON<<ANNA<MARIA<<<<<<<<<<<<<<<<<<<
  L8988901C4XXX4009078F96121096ZE184226B<<<<<<
  """

pub const mrv_b = """
  V<UTOERIKSSON<<ANNA<MARIA<<<<<<<<<<<
  L8988901C4XXX4009078F9612109<<<<<<<<
  """

pub const all: [Str; 7] = [td1, td2, td3, mrv_a, mrv_b, td1_long_number, td2_long_number]
