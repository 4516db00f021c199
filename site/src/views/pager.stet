// The buttons that go to the previous, the current and the next day, week or month.
import icons { Icon }

// `on.step` is given -1 or 1.
pub view Pager(unit: Str, current: Str, on.step: Int, on.current) {
  <div class="bar">
    <button class="icon" aria-label="Previous {unit}" on.click={on.step(-1)}>
      <Icon name={icons.chevron_left}/>
    </button>
    <button on.click={on.current()}>{current}</button>
    <button class="icon" aria-label="Next {unit}" on.click={on.step(1)}>
      <Icon name={icons.chevron_right}/>
    </button>
  </div>
}
