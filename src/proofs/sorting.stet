// Why sorting leaves only one way to write a list.
part of sorting

pub proof fn one_sorted_order<T: Ordered>(a: [T], b: [T]) {
  require a.is_sorted(), b.is_sorted(), is_permutation(a, b)
  claim a == b

  permutation_sorted(a, b, (first, second) => first < second)
}
