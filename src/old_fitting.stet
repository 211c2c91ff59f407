// A Fitting as builds up to saved/0005 wrote it.
part of machine

data FittingV1 {
  number: Number,
  listed: Number,
  step_back: StepBack = Map(),
  stamp: Stamp = 0,
  home: HomeId? = none,
  hidden_around: PathSizes = [],
}

pub FittingV1 is store.Row

fn FittingV1.upgraded(take self) -> Fitting {
  FittingV1 { number, listed, step_back, stamp, home: made_in, hidden_around } = take self
  Fitting { record: Record { number, listed, stamp, home: made_in, hidden_around }, step_back }
}
