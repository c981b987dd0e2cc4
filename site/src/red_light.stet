// White light turns a nesting turtle back to the sea, so teams only use red. The layout colors the
// whole page, and the choice is kept in the address, so that it outlasts a reload or a refusal.
import router

pub live is_on = router.query("light") == "red"
