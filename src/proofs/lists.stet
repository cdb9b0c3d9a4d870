// Why a list's translation, which has its element just once, means what its written-out form does.
import /src/abnf { Expr }
import /src/grammar { Symbol }
import /src/meaning { Point, Site, after_first, leads, most_turns }
import ./counts { repeats, stands_for }
import ./expressions { means }
import ./walks as walking { World, walks }

proof fn pair_means(world: World, first: [Symbol], second: [Symbol], site: Site, expr: Expr) {
  require expr is :sequence(parts)
    and parts.size == 2
    and means(world, first, site, parts[0])
    and means(world, second, site, parts[1])
  claim means(world, first + second, site, expr)

  if expr is :sequence(parts) { expressions.sequence_grows(world, [], first, site, parts, 0) }
}

proof fn option_means(world: World, rule: Symbol, symbols: [Symbol], site: Site, inside: Expr) {
  require stands_for(world, rule, [[], symbols]), means(world, symbols, site, inside)
  claim means(world, [rule], site, :repeat(inside, 0, 1))

  prove every from: Point, to: Point {
    walks(world, [rule], from, to) == leads(world.setting, site, :repeat(inside, 0, 1), from, to)
  } by {
    prove meaning.turns_lead(world.setting, site, inside, 1, from, to)
      == leads(world.setting, site, inside, from, to)
  }
}

pub proof fn list_means(
  world: World,
  symbols: [Symbol],
  first: Symbol,
  separator: [Symbol],
  further: Symbol,
  rest: [Symbol],
  site: Site,
  list: Expr,
) {
  book = world.setting.book

  require list is :list(element, least, most, at)
    and (if most is some(count) { after_first(least) < count })
    and means(world, [first], site, element)
    and means(world, separator, site, meaning.list_separator(book, site.file, at))
    and stands_for(world, further, [separator + [first]])
    and repeats(
      world,
      rest,
      further,
      after_first(least),
      most_turns(world.setting.text, after_first(least), most.map(count => after_first(count))),
    )
    and if least == 0 {
      symbols is [rule] and stands_for(world, rule, [[], [first] + rest])
    } else {
      symbols == [first] + rest
    }

  claim means(world, symbols, site, list)

  if list is :list(element, least, most, at) {
    turn: Expr = :sequence([meaning.list_separator(book, site.file, at), element])
    pair_means(world, separator, [first], site, turn)

    turns: Expr = :repeat(turn, after_first(least), most.map(count => after_first(count)))
    expressions.repetition_means(world, rest, further, site, turns)

    filled: Expr = :sequence([element, turns])

    // This is the whole list, unless it may be empty.
    pair_means(world, [first], rest, site, filled)
    if least == 0 {
      option_means(world, symbols[0], [first] + rest, site, filled)
    }

    prove means(world, symbols, site, meaning.written_out(book, site.file, list))
  }
}
