// Who the controls are for.
pub type Choice = sister(id: Int) | pip

pub var chosen = Choice.sister(2)

pub fn choose(who: Choice) { @chosen = who }
