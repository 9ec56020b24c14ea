// The page. Each screen is a view with an address. To add one, write it in a file of its own and
// import that file here.
import calls { CallError }
import icons { Icon }
import site
import ./layout { Porch }
import ./account_screen
import ./ballot_screen
import ./boat_screen
import ./fleet_screen
import ./home_screen
import ./people_screen
import ./propose_screen
import ./reset_screens
import ./sign_in { SignInForm }

const config = site.Config {}

// This takes a screen's place if there's no such address, or if a query that the screen awaits is
// refused.
view ErrorPage(error: CallError) at else in Porch {
  // If a session has just ended, the layout is already offering a sign-in.
  if error.kind is :signed_out and not Server.session_ended {
    <SignInForm/>
  } else {
    <Refusal error={error}/>
  }
}

view Refusal(error: CallError) {
  // Someone who is waiting to be let in moves on as soon as they are.
  task live {
    run while error.kind is :forbidden
    await Server.follow_changes()
  }

  <div class="card stack refusal">
    <Icon name={icons.anchor}/>
    <h1>{error.message}</h1>
    <div class="row">
      <a class="button" href="/">"Back to the club"</a>
      <button class="ghost" on.click={Server.sign_out("/")}>"Sign out"</button>
    </div>
  </div>
}
