// What a visitor sees: what the app is for, beside the form for signing in.
import ./map
import ./sign_in { SignInForm }

pub view Welcome() {
  <main class="welcome">
    <div class="stack">
      <h1>"One Station Each"</h1>
      <p class="lead">
        "One delay gives you a circle. It takes your whole team to find the earthquake."
      </p>
      <Triangulation/>
      <ol>
        <li>"Turn your station's S − P delay into a distance."</li>
        <li>"Compare circles with your team, which gets one redo."</li>
        <li>"Name the epicenter together."</li>
      </ol>
    </div>
    <SignInForm/>
  </main>
}

// Each station's x and y, and its distance from the star.
const stations = [(118, 89, 91), (274, 94, 78), (220, 204, 82)]

view Triangulation() {
  <svg class="map triangulation" viewBox="20 -6 340 298" aria-hidden="true">
    for i, (x, y, radius) in stations key i {
      <circle class="range station-{i}" cx={x} cy={y} r={radius}/>
      <g class="station-marker station-{i}" transform="translate({x} {y})">
        <path d="M0 -10 L9 6 L-9 6 Z"/>
      </g>
    }
    <g class="epicenter" transform="translate(202 124)"><path d={map.star}/></g>
  </svg>
}
