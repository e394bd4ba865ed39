// The first screen.
import ./shell { Shell }

view Home() at "/" in Shell { <h1>"Campground Lost and Found"</h1> }
