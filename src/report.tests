test verdict {
  3, none => :no_limit
  3, 4    => :fits(1)
  3, 3    => :fits(0)
  3, 2    => :too_large(1)
}

test apportion {
  10, [1, 0, 1] => [5, 0, 5]
  10, [1, 1, 1] => [3, 3, 4]
}

test size_by_byte_frequencies {
  ""                 => 0
  "aaaa"             => 0
  "aaaabbcdaaaabbcd" => 4
}

test "the source is shared out as counted by hand, and the columns add up" {
  entry = archive.pack("let abc = 12.5; // why\nteam \"x\";\n")
  rows = text(entry, :no_limit).lines()[1..8].map(line => line.words().map(word => copy word))
  expect rows.map(cells => "{cells[0]} {cells[1]}")
    == ["syntax 10", "names 3", "literals 7", "comments 6", "spacing 7", "container 0", "total 33"]

  packed = rows.map(cells => cells[2].to_int() else panic("it's a number"))
  expect packed[5] == 8 and packed[..6].sum() == packed[6] and packed[6] == entry.archive.size
}

test "a comment's cost is put down to comments" {
  plain = packed_sizes(archive.pack("let a = 1; //\n"))
  noisy = packed_sizes(archive.pack("let a = 1; // qZ7#xv!Kp0@wj&Ym3^bd*Hs8~\n"))
  for part in Part.all {
    growth = noisy[Int(part)] - plain[Int(part)]
    expect if part == :comments { growth > 20 } else { growth.abs() <= 1 }
  }
}
