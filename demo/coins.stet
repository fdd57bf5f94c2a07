// README.md's first example, which counts the heads in every way that two coins can fall.

import effects { Builder, Program, number }

fn main() {
  var builder = Builder()
  flip = builder.effect("flip", 0)

  // This handler runs the rest of its body twice, and adds up the results.
  both = builder.handler("both")
  builder.on(both, flip, (edit f, request) => {
    tails = f.resume(request.continuation, number(0), request.state)
    heads = f.resume(request.continuation, number(1), request.state)
    f.return_with(f.add(tails, heads))
  })

  two_coins = builder.function("two_coins", 0, (edit f) => {
    f.return_with(f.add(f.perform(flip, []), f.perform(flip, [])))
  })

  start = builder.function("start", 0, (edit f) => {
    f.return_with(f.handle(both, number(0), two_coins, []))
  })

  outcome = Program(builder).run(start)
  if outcome.number() is some(heads) { Console.print("{heads} heads") }  // 4, from 0 + 1 + 1 + 2
  Console.print("{outcome.statistics.continuations_copied} copies")  // 3 copies, for 6 resumptions
}
