// The page. Each screen is a view with an address. To add one, write it in a file of its own and
// import that file here.
import calls { CallError }
import icons { Icon }
import router
import site
import ./layout { Porch }
import ./account_screen
import ./ballot_screen
import ./boat_screen
import ./classes_screen
import ./fleet_screen
import ./home_screen
import ./people_screen
import ./propose_screen
import ./reset_screens
import ./welcome { Welcome }

const config = site.Config {}

// This takes a screen's place if there's no such address, or if a query that the screen awaits is
// refused.
view ErrorPage(error: CallError) at else in Porch {
  // If a session has just ended, the layout is already offering a sign-in.
  if error.kind is :signed_out and not Server.session_ended {
    <Welcome/>
  } else {
    <Refusal error={error}/>
  }
}

// Someone who is waiting to be let in sees this at every address.
view Refusal(error: CallError) {
  <div class="stack refusal">
    <Icon name={icons.anchor}/>
    <h1>{error.message}</h1>
    if not router.segments().is_empty() { <a class="button" href="/">"Back to the ballots"</a> }
  </div>
}
