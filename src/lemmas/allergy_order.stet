// Lemmas that show that a dish's lists of allergies can be sorted in just one way.
import ../wedding { Allergies }

pub proof fn can_be_sorted(plates: [Allergies]) {
  claim is_strict_weak_order(plates, (a, b) => a < b)
}

pub proof fn sort_alike(first: [Allergies], second: [Allergies]) {
  require is_permutation(first, second)
  require first.sorted((a, b) => a < b), second.sorted((a, b) => a < b)
  claim identical(first, second)

  prove every i in 1..second.size {
    second[i - 1] < second[i] or identical(second[i - 1], second[i])
  }
}
