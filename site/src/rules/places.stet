// The towns that agents live in and callers ring from.

pub table Region | label: Str {
  west           | "West and North"
  prairies       | "Prairies"
  central        | "Ontario and Québec"
  atlantic       | "Atlantic"
}

pub table Town   | label: Str           | region: Region | latitude: F64 | longitude: F64 {
  bella_coola    | "Bella Coola, BC"    | :west          | 52.4          | -126.8
  dawson_city    | "Dawson City, YT"    | :west          | 64.1          | -139.4
  dease_lake     | "Dease Lake, BC"     | :west          | 58.4          | -130.0
  fort_simpson   | "Fort Simpson, NT"   | :west          | 61.9          | -121.4
  kaslo          | "Kaslo, BC"          | :west          | 49.9          | -116.9
  baker_lake     | "Baker Lake, NU"     | :west          | 64.3          | -96.0
  tuktoyaktuk    | "Tuktoyaktuk, NT"    | :west          | 69.4          | -133.0
  boissevain     | "Boissevain, MB"     | :prairies      | 49.2          | -100.1
  churchill      | "Churchill, MB"      | :prairies      | 58.8          | -94.2
  falher         | "Falher, AB"         | :prairies      | 55.7          | -117.2
  fort_chipewyan | "Fort Chipewyan, AB" | :prairies      | 58.7          | -111.2
  gravelbourg    | "Gravelbourg, SK"    | :prairies      | 49.9          | -106.6
  la_ronge       | "La Ronge, SK"       | :prairies      | 55.1          | -105.3
  norway_house   | "Norway House, MB"   | :prairies      | 54.0          | -97.8
  atikokan       | "Atikokan, ON"       | :central       | 48.8          | -91.6
  chisasibi      | "Chisasibi, QC"      | :central       | 53.8          | -78.9
  fort_severn    | "Fort Severn, ON"    | :central       | 56.0          | -87.6
  hearst         | "Hearst, ON"         | :central       | 49.7          | -83.7
  maniwaki       | "Maniwaki, QC"       | :central       | 46.4          | -76.0
  fermont        | "Fermont, QC"        | :central       | 52.8          | -67.1
  roberval       | "Roberval, QC"       | :central       | 48.5          | -72.2
  wiarton        | "Wiarton, ON"        | :central       | 44.7          | -81.1
  caraquet       | "Caraquet, NB"       | :atlantic      | 47.8          | -64.9
  cartwright     | "Cartwright, NL"     | :atlantic      | 53.7          | -57.0
  cheticamp      | "Chéticamp, NS"      | :atlantic      | 46.6          | -61.0
  nain           | "Nain, NL"           | :atlantic      | 56.5          | -61.7
  shelburne      | "Shelburne, NS"      | :atlantic      | 43.8          | -65.3
  twillingate    | "Twillingate, NL"    | :atlantic      | 49.6          | -54.8
}
