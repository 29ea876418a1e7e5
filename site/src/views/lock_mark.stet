import icons { Icon }

// Stands beside a timeout that's locked.
pub view LockMark() {
  <span
    class="lock"
    role="img"
    aria-label="Locked"
    data-tip="Locked: a proposal keeps this timeout"
  >
    <Icon name={icons.lock}/>
  </span>
}
