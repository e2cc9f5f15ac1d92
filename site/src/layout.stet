// The frame of a screen that has the picture, with a strip under it, beside a heading and a desk.
import ./masthead { Masthead }
import ./rules/choice { Choice }

pub view Layout(
  current: Choice?,
  heading: view(),
  picture: view(),
  strip: view(),
  desk: view(),
  ...div,
) {
  <div class="page dark" ...>
    <Masthead current={current}/>
    <main class="board">
      <div class="heading">heading()</div>
      <div class="stage">
        <div class="picture">picture()</div>
        <div role="status">strip()</div>
      </div>
      <div class="desk">desk()</div>
    </main>
  </div>
}
