import test_tabs { css, open_tab }
import ./helpers { approve_new }

test "a permit's bar covers its hours, on each day that it touches" with test_tabs {
  tab = open_tab("/")
  tab.type("Length", "16 hours")
  tab.visit("/?all=true")

  (tuesday, wednesday) = (".day:nth-child(3)", ".day:nth-child(4)")
  expect tab.texts(css("{tuesday} :is(span, a)")) == ["Tue 2 Mar", "1041 PDU 1A", "1044 Output B"]
  expect tab.texts(css("{wednesday} a")) == ["1042 UPS B", "1043 TX A", "1044 Output B"]
  expect tab.texts(css(".week .approved")) == ["1041 PDU 1A", "1042 UPS B"]

  day = tab.bounding_box(css("{tuesday} .lanes"))
  hour = day.width / 24.0
  bars = tab.bounding_boxes(css(".week a"))
    .map(bar => (((bar.x - day.x) / hour).round(), (bar.width / hour).round()))
  expect bars == [(8.0, 4.0), (10.0, 14.0), (8.0, 8.0), (14.0, 4.0), (0.0, 2.0)]
}

test "a one-hour bar has room for its whole number at a laptop's width" with test_tabs {
  set_time_limit(120s)
  tab = open_tab("/")
  approve_new(tab, "PDU 1A", "A8", helpers.tuesday, "14:00", "1 hour")
  tab.visit("/?all=true")

  bar = css(".week a", text: "1045 PDU 1A")
  for width in [1024, 1280, 1440] {
    tab.resize(width, 720)
    expect tab.is_visible(bar) and not tab.overflows_horizontally(bar)
  }
}
