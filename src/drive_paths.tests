expect is_below("a/b/c", "a") and not is_below("ab/c", "a") and not is_below("a", "a")
expect is_at_or_below(each("a", "a/b"), "a") and not is_at_or_below("ab", "a")

expect folders_down_to("a/b") == ["a", "a/b"] and folders_down_to("").is_empty()
expect folders_above("a/b/c") == ["a", "a/b"] and folders_above("a").is_empty()
