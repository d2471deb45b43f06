// Carries out a manager's requests, and words their replies. Nothing here waits.
import ./names { Name }
import ./protocol { ManagerQuery }
import ./requests
import ./state { State }

pub fn answer(saved: State, department: Name, query: ManagerQuery) -> Text {
  lines: List<Text> = match query {
    :usage => [requests.department_line(saved, department)]
  }

  requests.listing(lines)
}
