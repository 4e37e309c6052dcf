fn weight(lost: Int, sent: Int, tolerance: Tolerance, margin: Margin) -> Weight {
  Criteria { tolerance, margin, recent: 5 }.weigh(Probes { sent, received: sent - lost })
}

test weight {
  0, 399, 1, 2                    => :neither
  0, 400, 1, 2                    => :good
  3, 900, 1, 2                    => :good
  4, 900, 1, 2                    => :neither
  15, 900, 1, 2                   => :neither
  16, 900, 1, 2                   => :bad
  42_962_780, 4_294_967_295, 1, 2 => :neither
  42_962_781, 4_294_967_295, 1, 2 => :bad
  1, 1, 50, 2                     => :bad
  9, 900, 1, 0                    => :good
  10, 900, 1, 0                   => :bad
  0, 1, 0, 5                      => :good
  1, 1_000_000, 0, 5              => :bad
}

test "it's exact for about as many probes as all the saved reports can have" {
  (sent, allowed, margin) = (6_400_000_000_000_000, 64_000_000_000_000, 16_000_000)
  expect weight(0, sent, 1, 2) == :good
  expect weight(allowed - margin, sent, 1, 2) == :good
  expect weight(allowed - margin + 1, sent, 1, 2) == :neither
  expect weight(allowed + margin, sent, 1, 2) == :neither
  expect weight(allowed + margin + 1, sent, 1, 2) == :bad
  expect weight(sent - 1, sent, 1, 2) == :bad
  expect weight(0, sent, 99.99, 5) == :good
}

// Judges a path with the default options. `recent_sent` is 0 if it has no recent report.
fn verdict(lost: Int, sent: Int, recent_lost: Int, recent_sent: Int) -> Verdict {
  recent: Probes? = if recent_sent == 0 {
    none
  } else {
    Probes { sent: recent_sent, received: recent_sent - recent_lost }
  }

  Criteria { tolerance: 1, margin: 2, recent: 5 }.judge(
    Probes { sent, received: sent - lost },
    recent,
  )
}

test verdict {
  0, 400, 0, 1       => :healthy
  15, 9_000, 15, 900 => :healthy
  16, 9_000, 16, 900 => :lossy(:recent_only)
  16, 1_000, 16, 900 => :lossy(:recent_only)
  16, 900, 16, 900   => :lossy(:window)
  16, 900, 0, 400    => :lossy(:window)
  16, 900, 0, 0      => :lossy(:window)
  0, 400, 0, 0       => :inconclusive(:stale)
  15, 900, 0, 0      => :inconclusive(:stale)
  15, 900, 0, 400    => :inconclusive(:too_close)
  9, 900, 0, 400     => :inconclusive(:too_few)
}
