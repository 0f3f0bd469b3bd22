// Something to say about what has just happened, which shows under the picture for a moment.
pub var remark: Text? = none

pub action announce(words: Text) {
  restart if running

  @remark = words
  await sleep(6s)
  @remark = none
}

pub fn hush() {
  announce.stop()
  @remark = none
}
