// What the bar sells, what each drink takes, and what else a ticket can ask for.

// An ingredient is counted in portions, and can run out. A machine is counted in turns, and can't.
pub table Resource | title: Str         | is_ingredient: Bool {
  beans            | "beans"            | true
  milk             | "milk"             | true
  oat_milk         | "oat milk"         | true
  chocolate        | "chocolate"        | true
  tea_leaves       | "tea leaves"       | true
  fruit            | "fruit"            | true
  espresso_machine | "espresso machine" | false
  steamer          | "steamer"          | false
  kettle           | "kettle"           | false
  blender          | "blender"          | false
}

pub table Drink | title: Str {
  espresso      | "espresso"
  latte         | "latte"
  oat_latte     | "oat latte"
  cocoa         | "cocoa"
  tea           | "tea"
  smoothie      | "smoothie"
}

// How many portions or turns of a resource a drink takes.
pub table need(drink: Drink, resource: Resource) -> Size {
  :espresso  | :beans or :espresso_machine             => 1
  :latte     | :beans or :espresso_machine or :steamer => 1
  :latte     | :milk                                   => 2
  :oat_latte | :beans or :espresso_machine or :steamer => 1
  :oat_latte | :oat_milk                               => 2
  :cocoa     | :milk or :chocolate or :steamer         => 1
  :tea       | :tea_leaves or :kettle                  => 1
  :smoothie  | :oat_milk or :fruit or :blender         => 1
  _          | _                                       => 0
}

pub type Ingredient = Resource where it.is_ingredient
pub type Machine = Resource where not it.is_ingredient

// Every log and plan holds tickets, and an Int here would make each a third larger.
pub type Amount = i32 where 1 <= it <= 1_000_000
pub type ShelfCount = i32 where 0 <= it <= 1_000_000

// A drink, or a change to the bar.
pub type Request =
  | drink(Drink)
  | restock(Ingredient, Amount)
  | spoil(Ingredient, Amount)
  | count(Ingredient, ShelfCount)
  | stop(Machine)
  | start(Machine)

pub fn Request.title(self) -> Str {
  match self {
    :drink(drink) => drink.title
    :restock(_, _) => "restock"
    :spoil(_, _) => "spoil"
    :count(_, _) => "count"
    :stop(_) => "stop"
    :start(_) => "start"
  }
}

// What its recipe takes. A change has no recipe.
pub fn Request.need(self, resource: Resource) -> Size {
  if self is :drink(drink) { need(drink, resource) } else { 0 }
}

pub spec fn involves(request: Request, resource: Resource) -> Bool {
  match request {
    :drink(drink) => need(drink, resource) > 0
    :restock(ingredient, _) | :spoil(ingredient, _) | :count(ingredient, _) =>
      ingredient == resource
    :stop(machine) | :start(machine) => machine == resource
  }
}

// Two tickets compete if they share an ingredient or a machine.
pub spec fn compete(a: Request, b: Request) -> Bool {
  any resource: Resource { involves(a, resource) and involves(b, resource) }
}

// A station's position among the stations, from 0.
pub type StationId = Size

// No two tickets have the same number.
pub data Ticket { number: Size, request: Request, taken_at: StationId }

const resource_count = Resource.all.size

// A number for each resource.
pub type Tally { numbers: [Int; resource_count] }

pub fn Tally.new() -> Tally {
  claim every resource: Resource { result.of(resource) == 0 }

  Tally { numbers: [0; resource_count] }
}

pub fn Tally.of(self, resource: Resource) -> Int { @numbers[Int(resource)] }

pub fn Tally.set(edit self, resource: Resource, number: Int) {
  claim every other: Resource {
    @of(other) == if other == resource { number } else { (old self).of(other) }
  }

  @numbers[Int(resource)] = number
}

pub fn Tally.add(edit self, resource: Resource, number: Int) {
  @set(resource, @of(resource) + number)
}

test "every drink takes an ingredient and a machine" (drink: Drink) {
  used = Resource.all.filter(resource => need(drink, resource) > 0)
  expect used.any(resource => resource.is_ingredient)
  expect used.any(resource => not resource.is_ingredient)
}
