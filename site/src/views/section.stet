// One numbered section of the form. Its number becomes a tick once it needs nothing more.
import icons { Icon }

pub view Section(position: Int, title: Str, is_done: Bool, children: view()) {
  <section class="section" class.done={is_done} aria-label={title}>
    <span class="marker" aria-hidden="true">
      if is_done { <Icon name={icons.check}/> } else { "{position}" }
    </span>
    <h2>{title}</h2>
    <div class="body">children()</div>
  </section>
}
