// Shapes of stack, for tests that draw them at random.

import effects { Builder, FunctionId, number }
import random { Rng }
import ../support/programs { Descent, add_descent, keep_from_inlining }
import ./helpers { asker, widen_frame, wrap }

// Something that work does on its way to a request. A call and a tail call are made by a frame with
// that many more locals.
pub type Layer = recursion(u8) | call(u8) | tail_call(u8) | pair | handler | clause

// Adds a function that reaches `inner` by way of a layer.
fn Layer.around(self, edit builder: Builder, inner: FunctionId) -> FunctionId {
  match self {
    :recursion(depth) => {
      descent = Descent { level: :adding_depth, may_inline: false }
      add_descent(edit builder, descent, depth, (edit f) => f.call(inner, []))
    }
    :call(count) => builder.function("call", 0, (edit f) => {
      locals = List.filled_by(count, n => f.variable(number(n)))
      var sum = f.call(inner, [])
      for local in locals { sum = f.add(sum, local) }
      f.return_with(sum)
    })
    :tail_call(count) => builder.function("tail_call", 0, (edit f) => {
      widen_frame(edit f, count)
      f.return_with(f.call(inner, []))
    })
    :pair => builder.function("pair", 0, (edit f) => {
      held = f.pair(number(7), number(0))
      f.return_with(f.add(f.call(inner, []), f.split(held).0))
    })
    :handler => wrap(edit builder, builder.handler("idle"), 0, inner)
    :clause => {
      (ask, answerer) = (builder.effect("ask", 0), builder.handler("answerer"))
      builder.on(answerer, ask, (edit f, request) => {
        f.return_with(f.resume(request.continuation, f.call(inner, []), request.state))
      })

      wrap(edit builder, answerer, 0, asker(edit builder, ask))
    }
  }
}

pub fn add_layers(edit builder: Builder, layers: [Layer?], inner: FunctionId) -> FunctionId {
  var function = inner
  for place in reverse layers {
    if place is some(layer) { function = layer.around(edit builder, function) }
  }

  function
}

pub fn draw_layer(edit rng: Rng) -> Layer? {
  size = u8(rng.below(if rng.chance(0.5) { 40 } else { 256 }))
  layers: List<Layer> = [:recursion(size), :call(size), :tail_call(size), :pair, :handler, :clause]
  if rng.chance(0.5) { layers[rng.below(layers.size)] } else { none }
}
