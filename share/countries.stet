// The countries and territories of ISO 3166-1, and Kosovo, in alphabetical order.
//
// Answers and links hold a case's name, so never rename or remove one. A label has no comma, since
// an old location's country is what follows its last.

pub table Country                      | label: Str {
  afghanistan                          | "Afghanistan"
  aland_islands                        | "Åland Islands"
  albania                              | "Albania"
  algeria                              | "Algeria"
  american_samoa                       | "American Samoa"
  andorra                              | "Andorra"
  angola                               | "Angola"
  anguilla                             | "Anguilla"
  antarctica                           | "Antarctica"
  antigua_and_barbuda                  | "Antigua and Barbuda"
  argentina                            | "Argentina"
  armenia                              | "Armenia"
  aruba                                | "Aruba"
  australia                            | "Australia"
  austria                              | "Austria"
  azerbaijan                           | "Azerbaijan"
  bahamas                              | "Bahamas"
  bahrain                              | "Bahrain"
  bangladesh                           | "Bangladesh"
  barbados                             | "Barbados"
  belarus                              | "Belarus"
  belgium                              | "Belgium"
  belize                               | "Belize"
  benin                                | "Benin"
  bermuda                              | "Bermuda"
  bhutan                               | "Bhutan"
  bolivia                              | "Bolivia"
  bosnia_and_herzegovina               | "Bosnia and Herzegovina"
  botswana                             | "Botswana"
  bouvet_island                        | "Bouvet Island"
  brazil                               | "Brazil"
  british_indian_ocean_territory       | "British Indian Ocean Territory"
  british_virgin_islands               | "British Virgin Islands"
  brunei                               | "Brunei"
  bulgaria                             | "Bulgaria"
  burkina_faso                         | "Burkina Faso"
  burundi                              | "Burundi"
  cabo_verde                           | "Cabo Verde"
  cambodia                             | "Cambodia"
  cameroon                             | "Cameroon"
  canada                               | "Canada"
  caribbean_netherlands                | "Caribbean Netherlands"
  cayman_islands                       | "Cayman Islands"
  central_african_republic             | "Central African Republic"
  chad                                 | "Chad"
  chile                                | "Chile"
  china                                | "China"
  christmas_island                     | "Christmas Island"
  cocos_islands                        | "Cocos Islands"
  colombia                             | "Colombia"
  comoros                              | "Comoros"
  cook_islands                         | "Cook Islands"
  costa_rica                           | "Costa Rica"
  cote_d_ivoire                        | "Côte d'Ivoire"
  croatia                              | "Croatia"
  cuba                                 | "Cuba"
  curacao                              | "Curaçao"
  cyprus                               | "Cyprus"
  czechia                              | "Czechia"
  democratic_republic_of_the_congo     | "Democratic Republic of the Congo"
  denmark                              | "Denmark"
  djibouti                             | "Djibouti"
  dominica                             | "Dominica"
  dominican_republic                   | "Dominican Republic"
  ecuador                              | "Ecuador"
  egypt                                | "Egypt"
  el_salvador                          | "El Salvador"
  equatorial_guinea                    | "Equatorial Guinea"
  eritrea                              | "Eritrea"
  estonia                              | "Estonia"
  eswatini                             | "Eswatini"
  ethiopia                             | "Ethiopia"
  falkland_islands                     | "Falkland Islands"
  faroe_islands                        | "Faroe Islands"
  fiji                                 | "Fiji"
  finland                              | "Finland"
  france                               | "France"
  french_guiana                        | "French Guiana"
  french_polynesia                     | "French Polynesia"
  french_southern_territories          | "French Southern Territories"
  gabon                                | "Gabon"
  gambia                               | "Gambia"
  georgia                              | "Georgia"
  germany                              | "Germany"
  ghana                                | "Ghana"
  gibraltar                            | "Gibraltar"
  greece                               | "Greece"
  greenland                            | "Greenland"
  grenada                              | "Grenada"
  guadeloupe                           | "Guadeloupe"
  guam                                 | "Guam"
  guatemala                            | "Guatemala"
  guernsey                             | "Guernsey"
  guinea                               | "Guinea"
  guinea_bissau                        | "Guinea-Bissau"
  guyana                               | "Guyana"
  haiti                                | "Haiti"
  heard_island_and_mcdonald_islands    | "Heard Island and McDonald Islands"
  honduras                             | "Honduras"
  hong_kong                            | "Hong Kong"
  hungary                              | "Hungary"
  iceland                              | "Iceland"
  india                                | "India"
  indonesia                            | "Indonesia"
  iran                                 | "Iran"
  iraq                                 | "Iraq"
  ireland                              | "Ireland"
  isle_of_man                          | "Isle of Man"
  israel                               | "Israel"
  italy                                | "Italy"
  jamaica                              | "Jamaica"
  japan                                | "Japan"
  jersey                               | "Jersey"
  jordan                               | "Jordan"
  kazakhstan                           | "Kazakhstan"
  kenya                                | "Kenya"
  kiribati                             | "Kiribati"
  kosovo                               | "Kosovo"
  kuwait                               | "Kuwait"
  kyrgyzstan                           | "Kyrgyzstan"
  laos                                 | "Laos"
  latvia                               | "Latvia"
  lebanon                              | "Lebanon"
  lesotho                              | "Lesotho"
  liberia                              | "Liberia"
  libya                                | "Libya"
  liechtenstein                        | "Liechtenstein"
  lithuania                            | "Lithuania"
  luxembourg                           | "Luxembourg"
  macao                                | "Macao"
  madagascar                           | "Madagascar"
  malawi                               | "Malawi"
  malaysia                             | "Malaysia"
  maldives                             | "Maldives"
  mali                                 | "Mali"
  malta                                | "Malta"
  marshall_islands                     | "Marshall Islands"
  martinique                           | "Martinique"
  mauritania                           | "Mauritania"
  mauritius                            | "Mauritius"
  mayotte                              | "Mayotte"
  mexico                               | "Mexico"
  micronesia                           | "Micronesia"
  moldova                              | "Moldova"
  monaco                               | "Monaco"
  mongolia                             | "Mongolia"
  montenegro                           | "Montenegro"
  montserrat                           | "Montserrat"
  morocco                              | "Morocco"
  mozambique                           | "Mozambique"
  myanmar                              | "Myanmar"
  namibia                              | "Namibia"
  nauru                                | "Nauru"
  nepal                                | "Nepal"
  netherlands                          | "Netherlands"
  new_caledonia                        | "New Caledonia"
  new_zealand                          | "New Zealand"
  nicaragua                            | "Nicaragua"
  niger                                | "Niger"
  nigeria                              | "Nigeria"
  niue                                 | "Niue"
  norfolk_island                       | "Norfolk Island"
  north_korea                          | "North Korea"
  north_macedonia                      | "North Macedonia"
  northern_mariana_islands             | "Northern Mariana Islands"
  norway                               | "Norway"
  oman                                 | "Oman"
  pakistan                             | "Pakistan"
  palau                                | "Palau"
  palestine                            | "Palestine"
  panama                               | "Panama"
  papua_new_guinea                     | "Papua New Guinea"
  paraguay                             | "Paraguay"
  peru                                 | "Peru"
  philippines                          | "Philippines"
  pitcairn                             | "Pitcairn"
  poland                               | "Poland"
  portugal                             | "Portugal"
  puerto_rico                          | "Puerto Rico"
  qatar                                | "Qatar"
  republic_of_the_congo                | "Republic of the Congo"
  reunion                              | "Réunion"
  romania                              | "Romania"
  russia                               | "Russia"
  rwanda                               | "Rwanda"
  saint_barthelemy                     | "Saint Barthélemy"
  saint_helena                         | "Saint Helena"
  saint_kitts_and_nevis                | "Saint Kitts and Nevis"
  saint_lucia                          | "Saint Lucia"
  saint_martin                         | "Saint Martin"
  saint_pierre_and_miquelon            | "Saint Pierre and Miquelon"
  saint_vincent_and_the_grenadines     | "Saint Vincent and the Grenadines"
  samoa                                | "Samoa"
  san_marino                           | "San Marino"
  sao_tome_and_principe                | "Sao Tome and Principe"
  saudi_arabia                         | "Saudi Arabia"
  senegal                              | "Senegal"
  serbia                               | "Serbia"
  seychelles                           | "Seychelles"
  sierra_leone                         | "Sierra Leone"
  singapore                            | "Singapore"
  sint_maarten                         | "Sint Maarten"
  slovakia                             | "Slovakia"
  slovenia                             | "Slovenia"
  solomon_islands                      | "Solomon Islands"
  somalia                              | "Somalia"
  south_africa                         | "South Africa"
  south_georgia                        | "South Georgia"
  south_korea                          | "South Korea"
  south_sudan                          | "South Sudan"
  spain                                | "Spain"
  sri_lanka                            | "Sri Lanka"
  sudan                                | "Sudan"
  suriname                             | "Suriname"
  svalbard_and_jan_mayen               | "Svalbard and Jan Mayen"
  sweden                               | "Sweden"
  switzerland                          | "Switzerland"
  syria                                | "Syria"
  taiwan                               | "Taiwan"
  tajikistan                           | "Tajikistan"
  tanzania                             | "Tanzania"
  thailand                             | "Thailand"
  timor_leste                          | "Timor-Leste"
  togo                                 | "Togo"
  tokelau                              | "Tokelau"
  tonga                                | "Tonga"
  trinidad_and_tobago                  | "Trinidad and Tobago"
  tunisia                              | "Tunisia"
  turkiye                              | "Türkiye"
  turkmenistan                         | "Turkmenistan"
  turks_and_caicos_islands             | "Turks and Caicos Islands"
  tuvalu                               | "Tuvalu"
  uganda                               | "Uganda"
  ukraine                              | "Ukraine"
  united_arab_emirates                 | "United Arab Emirates"
  united_kingdom                       | "United Kingdom"
  united_states                        | "United States"
  united_states_minor_outlying_islands | "United States Minor Outlying Islands"
  uruguay                              | "Uruguay"
  us_virgin_islands                    | "US Virgin Islands"
  uzbekistan                           | "Uzbekistan"
  vanuatu                              | "Vanuatu"
  vatican_city                         | "Vatican City"
  venezuela                            | "Venezuela"
  vietnam                              | "Vietnam"
  wallis_and_futuna                    | "Wallis and Futuna"
  western_sahara                       | "Western Sahara"
  yemen                                | "Yemen"
  zambia                               | "Zambia"
  zimbabwe                             | "Zimbabwe"
}

// Another name that finds a country in a list. An old location isn't read by these.
pub table other_name(country: Country) -> Str? {
  :turkiye              => "Turkey"
  :united_arab_emirates => "UAE"
  :united_kingdom       => "UK"
  :united_states        => "USA"
  :vietnam              => "Viet Nam"
  else                  => none
}
