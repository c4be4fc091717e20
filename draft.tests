import ./versions { Store }

test "an edit is forgotten even when its stamp comes round again" {
  base = Store<Int>.new([0, 0, 0, 0]).original()
  var draft = Draft<Int>.new()
  draft.open(base, proof_only(Snapshot { items: [0, 0, 0, 0] }))
  draft.put(3, 10, [0; 4])
  for _ in 0..1 << 16 { draft.close() }
  expect draft.may_have(3) and draft.find(3) is none

  draft.open(base, proof_only(Snapshot { items: [0, 0, 0, 0] }))
  draft.put(3, 20, [0; 4])
  expect draft.edits == [Edit { index: 3, value: 20 }]
}
