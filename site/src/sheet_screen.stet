// The booking sheet.
import ./layout { Shell }

view SheetScreen() at "/" in Shell { <h1>"Booking sheet"</h1> }
