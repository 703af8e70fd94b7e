test "each way to finish says who did what to whom" {
  expect Technique.all.map(technique => "{technique.name}: {how(technique, "you", "Yanagi")}") == [
    "oshidashi: You pushed Yanagi out of the ring.",
    "okuridashi: You slipped aside and sent Yanagi out.",
    "isamiashi: You gave way, and Yanagi ran on over the edge.",
    "fumidashi: Yanagi stepped out with nobody pushing.",
    "oshitaoshi: You knocked Yanagi over backward.",
    "hatakikomi: You gave way, and Yanagi went down with nobody to lean on.",
    "hikiotoshi: You gave ground, and Yanagi pitched forward.",
    "tsukihiza: Yanagi overreached and fell.",
    "tsukite: Yanagi fell with nobody near.",
    "koshikudake: Yanagi collapsed on tired legs.",
  ]
}

test "each rank has its name, and a kadoban Ozeki is marked" {
  expect Rank.all.map(rank_name) == [
    "Maegashira 4", "Maegashira 3", "Maegashira 2", "Maegashira 1",
    "Komusubi", "Sekiwake", "Ozeki", "Yokozuna",
  ]

  expect place_name(Place { rank: :ozeki, is_kadoban: true }) == "Ozeki, kadoban"
}
