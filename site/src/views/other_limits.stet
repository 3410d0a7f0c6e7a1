// Says so when a truck that she has gone back to isn't judged by the project's limits.
import ../form
import ../state/desk
import ../state/setters

pub view OtherLimits() {
  live project = desk.given.project_to_come()

  if form.have_same_limits(desk.given.project, @project) { return }
  <div class="question other-limits" role="status">
    <p>
      "This truck’s limits differ from the project’s. "
      if form.limits_of(@project).max_ratio is some(limit) {
        "The project’s ratio is {limit}."
      } else {
        "The project has no ratio."
      }
    </p>
    <button on.click={setters.take_project_limits()}>"Use the project’s limits"</button>
  </div>
}
