// Lemmas that show that a dish's lists of allergies can be sorted in just one way.
import ../wedding { Allergies }

proof fn is_total(a: Allergies, b: Allergies, c: Allergies) {
  claim not (a < b and b < a)
  claim a < b or b < a or a == b
  claim not (a < c) or a < b or b < c
}

pub proof fn can_be_sorted(plates: [Allergies]) {
  claim is_strict_weak_order(plates, (a, b) => a < b)

  prove every a in plates {
    every b in plates {
      every c in plates { not (a < b and b < a) and (not (a < c) or a < b or b < c) }
    }
  } by {
    is_total(a, b, c)
  }
}

pub proof fn sort_alike(first: [Allergies], second: [Allergies]) {
  require is_permutation(first, second)
  require first.sorted((a, b) => a < b), second.sorted((a, b) => a < b)
  claim identical(first, second)

  prove every i in 1..second.size {
    second[i - 1] < second[i] or identical(second[i - 1], second[i])
  } by {
    is_total(second[i - 1], second[i], second[i])
  }

  permutation_sorted(first, second, (a, b) => a < b)
}
