// The project, which is saved in the browser, and all that's worked out from it. Other files can
// change it only by calling the functions here.
import storage
import ./example/example { orrin }
import ./project { Project }
import ./rules/plan

live store = storage.slot("project", orrin(), area: :unsent)

pub live current: Project = @store.value
pub live concordance = @current.concordance
pub live cases = plan.assess(@concordance, @current.register.specimens.values())
