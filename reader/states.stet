// The codes of issuing states and nationalities. They have no check digit, so knowing them is the
// only way to tell that NL0 is NLD and P0L is POL.

const iso_3166 = """
  ABW AFG AGO AIA ALA ALB AND ARE ARG ARM ASM ATA ATF ATG AUS AUT AZE BDI BEL BEN BES BFA BGD BGR
  BHR BHS BIH BLM BLR BLZ BMU BOL BRA BRB BRN BTN BVT BWA CAF CAN CCK CHE CHL CHN CIV CMR COD COG
  COK COL COM CPV CRI CUB CUW CXR CYM CYP CZE DEU DJI DMA DNK DOM DZA ECU EGY ERI ESH ESP EST ETH
  FIN FJI FLK FRA FRO FSM GAB GBR GEO GGY GHA GIB GIN GLP GMB GNB GNQ GRC GRD GRL GTM GUF GUM GUY
  HKG HMD HND HRV HTI HUN IDN IMN IND IOT IRL IRN IRQ ISL ISR ITA JAM JEY JOR JPN KAZ KEN KGZ KHM
  KIR KNA KOR KWT LAO LBN LBR LBY LCA LIE LKA LSO LTU LUX LVA MAC MAF MAR MCO MDA MDG MDV MEX MHL
  MKD MLI MLT MMR MNE MNG MNP MOZ MRT MSR MTQ MUS MWI MYS MYT NAM NCL NER NFK NGA NIC NIU NLD NOR
  NPL NRU NZL OMN PAK PAN PCN PER PHL PLW PNG POL PRI PRK PRT PRY PSE PYF QAT REU ROU RUS RWA SAU
  SDN SEN SGP SGS SHN SJM SLB SLE SLV SMR SOM SPM SRB SSD STP SUR SVK SVN SWE SWZ SXM SYC SYR TCA
  TCD TGO THA TJK TKL TKM TLS TON TTO TUN TUR TUV TWN TZA UGA UKR UMI URY USA UZB VAT VCT VEN VGB
  VIR VNM VUT WLF WSM YEM ZAF ZMB ZWE
  """

// Germany, Kosovo, Zimbabwe's own code, the classes of British nationals, organizations that issue
// documents, stateless people and refugees, codes that have been retired, and the specimens'
// Utopia.
const others = """
  D<< RKS XKX ZIM GBD GBN GBO GBP GBS
  EUE UNA UNK UNO XBA XCC XCE XCO XDC XEC XES XIM XMP XOM XPO
  XXA XXB XXC XXX ANT NTZ UTO
  """

const known: Set<Text> = Set.of((iso_3166 + " " + others).words().map(word => "{word}"))

// Returns the code without its fillers, if it's a known one.
pub fn parse(chars: [Char]) -> Text? {
  code = Text.from_chars(chars)
  if known.has(code) { code.replace("<", "") } else { none }
}

// Whether parse can return this code.
pub fn is_issuer(code: Str) -> Bool { not code.has('<') and known.has(code.pad_end(3, '<')) }
