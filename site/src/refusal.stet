// The page for an address that opens no puzzle.
import ./masthead { Masthead }

pub view Refusal(reason: Str, on.leave) {
  <div class="page dark">
    <Masthead current={none}/>
    <main>
      <h2>"This link doesn't open a morning"</h2>
      <p class="reason" role="alert">{reason}</p>
      <a class="button primary" href="/" on.click={on.leave()}>"Go to the airfield"</a>
    </main>
  </div>
}
