// The things on the plan that the user can take hold of, and what moving or deleting each one does.
import ./design { Area, Design }
import ./editor { Refusal }
import ./geometry { Point, Rect, Segment }
import ./plan { Plan }
import ./posts

// A side or an area is known by its index in the design.
pub type Target = post(Point) | side(Size) | area(Size)

// `at` is the point on the target that's held.
pub data Grip { target: Target, at: Point }

// Finds what's within `reach` of the cursor. Posts crowd around a notch, so from inside an area a
// post is found only if the cursor is right on it.
pub fn Grip.find(plan: Plan, cursor: Point, reach: Int) -> Grip? {
  area_index = plan.design.areas.find_last_where(area => area.rect.has(cursor))
  post_reach = if area_index is none { reach } else { plan.design.materials.post.width / 2 }
  if plan.framing.posts().min_by(post => post.distance(cursor)) is some(post)
      and post.distance(cursor) <= post_reach {
    return Grip { target: :post(post), at: post }
  }

  if area_index is some(index) { return Grip { target: :area(index), at: cursor } }

  places = (try plan.design.outline).sides().map(side => side.nearest(cursor))
  index = try places.find_min_by(place => place.distance(cursor))
  if places[index].distance(cursor) > reach { return none }
  Grip { target: :side(index), at: places[index] }
}

pub fn Grip.dragged(self, design: Design, to: Point) -> Design {
  if to == @at { return design }
  match @target {
    :post(post) => posts.moved(design, post, to) else fail off_deck()
    :side(index) => {
      drawn = design.outline else panic("a side is part of an outline")
      outline = drawn.with_side_through(index, to)
        else fail Refusal { reason: "That side can't go there." }
      Design { ..design, outline }
    }
    :area(index) => {
      var areas = design.areas
      rect = areas[index].rect.shifted(to.minus(@at))
      if not rect.is_on_site() {
        fail Refusal { reason: "That would be in the house or off the site." }
      }

      areas[index].rect = rect
      Design { ..design, areas }
    }
  }
}

pub fn off_deck() -> Refusal {
  Refusal { reason: "A post has to be under the deck, and clear of the wall." }
}

pub fn Grip.deleted(self, take design: Design) -> Design {
  match @target {
    :post(post) if posts.is_held(design, post) => posts.released(design, post)
    :post(_) if design.is_by_hand => fail Refusal {
      reason: "Every joist and beam needs two supports.",
    }
    :post(_) => fail Refusal {
      reason: "The table calls for that post. Press m to place posts by hand.",
    }
    :side(_) => fail Refusal { reason: "A side can't be deleted. Press o to draw a new outline." }
    :area(index) => {
      design.areas.remove(index)
      design
    }
  }
}
