import ./minutes { between }

type Small = Int where 0 <= it < 12
type Project = web | app | shop

test "a booking is refused exactly when another project has one of its minutes" (
  steps: List<(Project, List<(Small, Small)>)>,
) {
  var timeline = Timeline(), owners = Map<Int, Project>()
  for (project, ends) in steps {
    spans = ends.filter_map(((start, end)) => between(start, end))
    rebooked = timeline.rebooked(project.name, MinuteSet.of(spans))
    is_taken =
      owners.any((minute, owner) => owner != project and spans.any(span => span.has(minute)))
    expect (rebooked is none) == is_taken

    timeline = rebooked else continue
    owners.retain((_, owner) => owner != project)
    for span in spans {
      for minute in span.start..span.end { owners[minute] = project }
    }

    expect timeline.all_work().count_before(12) == owners.size
    expect timeline.work_on("web").count_before(12) == owners.count((_, owner) => owner is :web)
  }
}
