// Says whether there's room for another report.
part of state

fn State.is_server_full(self) -> Bool { @reports.size() >= max_reports }

fn State.is_pair_full(self, pair: Pair) -> Bool {
  @reports.count_under(pair) >= max_reports_per_pair
}

// Where there's no room for another report. The pairs are in order.
pub data Shortage { is_server_full: Bool, full_pairs: List<Pair> }

pub spec fn Shortage.covers(self, pair: Pair) -> Bool { @is_server_full or @full_pairs.has(pair) }

pub fn State.shortage(self) -> Shortage {
  claim result.is_server_full == (@reports.count_in(:all) >= 1_500_000)
  claim every pair: Pair {
    result.full_pairs.has(pair) == (@reports.count_in(:under(pair)) >= 4_000)
  }

  prove every pair: Pair {
    if @reports.count_in(:under(pair)) > 0 {
      any key: ReportKey { key.0 == pair and @reports.row(key) is not none }
    }
  }

  Shortage {
    is_server_full: @is_server_full(),
    full_pairs: @pairs_with_reports().filter(pair => @is_pair_full(pair)),
  }
}
