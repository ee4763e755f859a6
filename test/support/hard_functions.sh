# $hard_functions is Stet for a script's program to include. The prover can't tell that its
# functions return, since one recurses and another builds Sets.

hard_functions=$(cat <<'STET'
data Parcel { city: Text, kilos: Int, contents: List<Parcel> = [] }

fn weight(parcel: Parcel) -> Int { parcel.kilos + parcel.contents.sum(inner => weight(inner)) }

fn words(text: Str) -> Set<Text> { Set.of(text.words().map(word => word.lower_ascii())) }

fn share_no_word(a: Parcel, b: Parcel) -> Bool {
  words(a.city).intersection(words(b.city)).is_empty()
}

fn pair_by_hard_vetoes(edit books: Reconciliation<Parcel, Parcel>) {
  for percent in 0..5 {
    books.match_pairs("within {percent}%", a => a.city, b => b.city, veto: (a, b) => {
      (weight(a) - weight(b)).abs() * 100 > percent * weight(a)
    })
  }

  books.match_pairs("a word in common", a => a.kilos, b => b.kilos, veto: share_no_word)
}
STET
)
