import ./strip { percent }

// A figure, with a small bar that shows it as a part of a whole.
pub view Gauge(part: Int, whole: Int, is_over: Bool, children: view()) {
  <span class="gauge" class.over={is_over}>
    children()
    <span class="track"><i style.width="{percent(min(part, whole), whole)}%"></i></span>
  </span>
}
