// The modes that a draw chooses from, first as a plan and then worked out. A *mode* is an
// eigenvalue and its eigenvector. Plan and Way each have a case for each of the ways in ways.stet.

part of variety

// A way that has been followed far enough to know how many modes there are.
type Plan =
  | pool_modes(Size, Frozen<List<Mode>>)
  | summary(Remainder, Factors)
  | dot_products(Groups, Gram)
  | items(Groups, Factors)

fn Plan.mode_count(self) -> Int {
  match self {
    :pool_modes(_, modes) => modes.value.size
    :summary(_, factors) | :items(_, factors) => factors.mode_count()
    :dot_products(_, gram) => gram.size()
  }
}

spec fn Plan.candidate_count(self) -> Int {
  match self {
    :pool_modes(count, _) => count
    :summary(remainder, _) => remainder.open_rows.size
    :dot_products(groups, _) | :items(groups, _) => groups.member_count()
  }
}

// Its two halves have the same number of rows.
spec fn Plan.is_consistent(self) -> Bool {
  match self {
    :pool_modes(count, modes) => every mode in modes.value { mode.shape.size == count }
    :summary(remainder, factors) => factors.row_count == remainder.summary.mode_count()
    :dot_products(groups, gram) => gram.size() == groups.count()
    :items(groups, factors) => factors.row_count == groups.count()
  }
}

// Whether it could be a plan for this many of the pool's candidates.
spec fn Plan.fits(self, pool: Pool, candidate_count: Int) -> Bool {
  @is_consistent()
    and @candidate_count() == candidate_count
    and (if self is :pool_modes(count, _) { count == pool.candidates.size })
    and if self is :summary(left, _) { left.summary.width == feature_count(pool.items) }
}

// The modes' shapes are left as the way found them, since a draw only needs a few spread out.
type Kernel { way: Way, modes: Frozen<List<Mode>>, pushing: List<Int> }
  claim every mode in @modes.value { mode.shape.size == @way.row_count() }
  claim if @way is :dot_products(groups, turn) { turn.size == groups.count() }

// The way that was taken, with what it needs to give a shape an entry for each candidate.
type Way = pool_modes(Size) | summary(Remainder) | dot_products(Groups, Turn) | items(Groups)

spec fn Way.row_count(self) -> Int {
  match self {
    :pool_modes(count) => count
    :summary(remainder) => remainder.summary.mode_count()
    :dot_products(groups, _) | :items(groups) => groups.count()
  }
}

spec fn Way.candidate_count(self) -> Int {
  match self {
    :pool_modes(count) => count
    :summary(remainder) => remainder.open_rows.size
    :dot_products(groups, _) | :items(groups) => groups.member_count()
  }
}

fn Kernel.new(take plan: Plan, pushing: [Int]) -> Kernel {
  proved require plan.is_consistent()
  claim result.way.candidate_count() == (old plan).candidate_count()
  claim result.mode_count() == (old plan).mode_count() and result.pushing == pushing

  match take plan {
    :pool_modes(count, modes) => Kernel { way: :pool_modes(count), modes, pushing }
    :summary(remainder, factors) => Kernel {
      way: :summary(remainder),
      modes: Frozen.of(factors.modes()),
      pushing,
    }
    :dot_products(groups, gram) => {
      (modes, turn) = gram.modes()
      Kernel { way: :dot_products(groups, turn), modes: Frozen.of(modes), pushing }
    }
    :items(groups, factors) => Kernel {
      way: :items(groups),
      modes: Frozen.of(factors.modes()),
      pushing,
    }
  }
}

fn Kernel.mode_count(self) -> Size { @modes.value.size }

// Whether the shapes already have an entry for each candidate, so that a draw needn't copy them.
fn Kernel.is_spread(self) -> Bool { @way is :pool_modes(_) }

// Returns some of the kernel's modes, with an entry for each candidate.
fn Kernel.spread(self, modes: [Mode]) -> List<Mode> {
  proved require every mode in modes { mode.shape.size == @way.row_count() }
  claim result.size == modes.size
  claim every mode in result { mode.shape.size == @way.candidate_count() }

  match @way {
    :pool_modes(_) => modes.list()
    :summary(remainder) => remainder.spread(modes)
    :dot_products(groups, turn) => spread(groups, turned(modes, turn))
    :items(groups) => spread(groups, modes)
  }
}

// Turns modes that have an entry for each group into ones that have an entry for each candidate.
fn spread(groups: Groups, modes: [Mode]) -> List<Mode> {
  proved require every mode in modes { mode.shape.size == groups.count() }
  claim result.size == modes.size
    and every mode in result { mode.shape.size == groups.member_count() }

  modes.map(mode => Mode { log_strength: mode.log_strength, shape: groups.spread(mode.shape) })
}
