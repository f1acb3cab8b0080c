// Lists that differ only in order are compared by sorting them.
part proofs/sorting

pub fn in_order<T: Ordered + Copy>(items: [T]) -> List<T> {
  claim result.is_sorted() and is_permutation(result, items)

  items.sorted()
}
