import ./tree { Direction }

test "a stack is followed through each of its rows, however many siblings they have" {
  width = each(1, 8, 9, 30)
  parsed = profile.parse(
    List.filled_by(width * width, n => "f{n / width};f{n % width};f{n % 3} {n + 1}\n").join("")
  )
  shown = Tree.new(parsed.stacks, each(Direction.all))
  router = Router.new(shown)
  for stack in parsed.stacks {
    path = List.filled_by(3, depth => shown.direction.frame(stack, depth))
    var visited = List<(List<FunctionId>, Int)>()
    router.follow(shown, stack, (row, depth) => visited.push((shown.path(row), depth)))
    expect visited == List.filled_by(3, depth => (copy path[..=depth], depth))
  }
}
