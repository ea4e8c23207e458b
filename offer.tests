test "more entries stop pushing if the likely room was too hopeful" {
  // The pool's last item adds a direction, but it isn't on offer.
  rows = [
    [1.0, 0.0, 0.0, 0.0],
    [0.0, 1.0, 0.0, 0.0],
    [0.0, 0.0, 1.0, 0.0],
    [1.0, 1.0, 1.0, 0.0],
    [1.0, 2.0, 4.0, 0.0],
    [0.0, 0.0, 0.0, 1.0],
  ]
  pool = Pool.new(rows.map(row => Item { quality: 1.0, features: row }), banned: [5])
  honest = Visit.new(pool, seen: [3, 4], recent: 2)
  misled = Visit { ..honest, offer: Offer { ..honest.offer, spanning: [0, 1, 2, 5] } }
  chances = misled.chances(size: 2)

  // Only [1, 2, 4, 0] pushes.
  for at, weight in [20.0, 17.0, 5.0] { expect chances[at].is_near(weight / 21.0, 1e-12) }
}
