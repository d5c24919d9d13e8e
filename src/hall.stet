// Where each bone is, and the ways to move bones and limbs.
import ./anatomy { Bone, BoneId, Part, hangs_from, joins }

// A stand's position in the hall, and so its species' position in the notes.
pub type Stand = Size

// A bone records only what holds it, so the rest of a limb follows its top bone wherever that goes.
pub type Place = bench | stand(Stand) | socket(BoneId)

pub type Refusal =
  | misfit(bone: BoneId, place: Place)
  | occupied(by: BoneId)
  | no_holder(bone: BoneId, stand: Stand)  // The bone that would hold it isn't on that stand.
  | different_parts(BoneId, BoneId)
  | nothing_to_do

// The museum's hall, with its stands and its bench.
pub type Hall {
  pub readonly crate: Frozen<List<Bone>>,
  pub readonly stand_count: Size,
  pub readonly places: List<Place>,
}
  // Every bone is in exactly one place.
  claim @places.size == @crate.size
  // No socket holds two bones, and nor does a stand.
  claim is_uncrowded(@crate, @places)
  // Every bone fits what holds it.
  claim every id, place in @places { is_held(@crate, @stand_count, @crate[id], place) }

// A bone has at most one socket for each part.
spec fn is_uncrowded(crate: [Bone], places: [Place]) -> Bool {
  places.size == crate.size and every a in 0..places.size, b in 0..places.size {
    if a != b and places[a] == places[b] and places[a] != :bench { crate[a].part != crate[b].part }
  }
}

// The bench holds any bone, a stand holds only a spine, and a socket holds what joins it. This is
// the rule that `can_rest` is checked against.
spec fn is_held(crate: [Bone], stand_count: Int, bone: Bone, place: Place) -> Bool {
  place is :bench
    or (place is :stand(stand) and stand < stand_count and bone.part is :spine)
    or (place is :socket(id) and crate.get(id) is some(holder) and joins(bone, holder))
}

fn can_rest(crate: [Bone], stand_count: Size, bone: Bone, place: Place) -> Bool {
  claim result == is_held(crate, stand_count, bone, place)

  match place {
    :bench => true
    :stand(stand) => stand < stand_count and bone.part == :spine
    :socket(holder) => holder < crate.size and bone.fits(crate[holder])
  }
}

pub spec fn has_same_bones(a: Hall, b: Hall) -> Bool {
  identical(a.crate, b.crate) and a.stand_count == b.stand_count
}

// Every bone begins on the bench.
pub fn Hall.new(take crate: List<Bone>, stand_count: Size) -> Hall {
  places = List.filled(crate.size, Place.bench)
  Hall { crate: Frozen.of(crate), stand_count, places }
}

// Returns the same hall with every bone loose on the bench.
pub fn Hall.emptied(self) -> Hall {
  Hall { ..self, places: List.filled(@crate.size, Place.bench) }
}

pub fn Hall.occupant(self, place: Place, part: Part) -> BoneId? {
  for id, each in @places {
    if each == place and @crate[id].part == part { return id }
  }

  none
}

// The stand that the bone is on. No bone is more than two joints from its spine. This is the rule
// that `stand_of` is checked against.
pub spec fn Hall.stand_under(self, id: Int) -> Stand? {
  if @below(@below(@places.get(id) else :bench)) is :stand(stand) { stand } else { none }
}

spec fn Hall.below(self, place: Place) -> Place {
  if place is :socket(holder) { @places.get(holder) else :bench } else { place }
}

// Returns none if the bone is on the bench, alone or in a limb.
pub fn Hall.stand_of(self, id: BoneId) -> Stand? {
  require id < @crate.size
  claim result == @stand_under(id)

  var place = @places[id]
  while place is :socket(holder) {
    invariant place == @places[id]
      or place == @below(@places[id])
      or place == @below(@below(@places[id]))
    decreases if place is :socket(next) { Int(@crate[next].part) + 1 } else { 0 }

    place = @places[holder]
  }

  if place is :stand(stand) { stand } else { none }
}

pub fn Hall.skeleton(self, stand: Stand) -> List<BoneId> {
  claim every id in result { id < @crate.size and @stand_under(id) == stand }
  claim every id in 0..@crate.size {
    if @stand_under(id) == stand { result.has(id) }
  }

  var ids = List<BoneId>()
  for id in 0..@crate.size {
    if @stand_of(id) == stand { ids.push(id) }
  }

  ids
}

pub fn Hall.bones_of(self, part: Part) -> List<BoneId> {
  claim every id in result { id < @crate.size and @crate[id].part == part }
  claim every id, bone in @crate {
    if bone.part == part { result.has(id) }
  }

  anatomy.bones_of(@crate, part)
}

// A spine goes on the stand itself, and any other part on the bone there that it hangs from. This
// is the rule that `place_for` is checked against.
pub spec fn Hall.is_place_for(self, part: Part, stand: Stand, place: Place) -> Bool {
  match place {
    :bench => false
    :stand(each) => part is :spine and each == stand
    :socket(id) =>
      @crate.get(id) is some(holder) and hangs_from(part, holder.part) and @stand_under(id) == stand
  }
}

// Returns where this part goes on a stand, or none if the bone that would hold it is missing.
pub fn Hall.place_for(self, part: Part, stand: Stand) -> Place? {
  claim if result is some(place) { @is_place_for(part, stand, place) }
  claim every place: Place {
    if @is_place_for(part, stand, place) { result == place }
  }

  parent = part.parent else return :stand(stand)
  :socket(try @bones_of(parent).first_where(id => @stand_of(id) == stand))
}

// Each move below has two rules that it's checked against. Its `can_` rule says when it's accepted,
// and its `after_` rule says where it leaves each bone.

// The bone would fit there, if nothing were in its way.
pub spec fn Hall.would_hold(self, place: Place, id: Int) -> Bool {
  @crate.get(id) is some(bone) and is_held(@crate, @stand_count, bone, place)
}

// It's somewhere else now, it fits the place, and no bone of its kind is there.
pub spec fn Hall.can_move_limb(self, id: Int, place: Place) -> Bool {
  @would_hold(place, id) and @places[id] != place and every other, held_by in @places {
    if held_by == place and place != :bench { @crate[other].part != @crate[id].part }
  }
}

// It isn't a bare bone on the bench already.
pub spec fn Hall.can_detach_bone(self, id: Int) -> Bool {
  0 <= id < @crate.size
    and (@places[id] != :bench
      or any place in @places { place is :socket(holder) and holder == id })
}

// They're the same part, and each fits where the other is.
pub spec fn Hall.are_exchangeable(self, a: Int, b: Int) -> Bool {
  0 <= a < @crate.size
    and 0 <= b < @crate.size
    and a != b
    and @crate[a].part == @crate[b].part
    and @would_hold(@places[b], a)
    and @would_hold(@places[a], b)
}

pub spec fn Hall.can_swap_limbs(self, a: Int, b: Int) -> Bool {
  @are_exchangeable(a, b) and (@places[a] != :bench or @places[b] != :bench)
}

// Each also has to take all that hangs from the other.
pub spec fn Hall.can_swap_bones(self, a: BoneId, b: BoneId) -> Bool {
  @are_exchangeable(a, b)
    and (@can_detach_bone(a) or @can_detach_bone(b))
    and every id, place in @places {
      (place != :socket(a) or @would_hold(:socket(b), id))
        and (place != :socket(b) or @would_hold(:socket(a), id))
    }
}

// These say what holds the bone `each` after a move.
pub spec fn Hall.after_move_limb(self, id: Int, place: Place, each: Int) -> Place? {
  if each == id { place } else { @places.get(each) }
}

pub spec fn Hall.after_detach_bone(self, id: BoneId, each: Int) -> Place? {
  if each == id or @places.get(each) == Place.socket(id) { Place.bench } else { @places.get(each) }
}

pub spec fn Hall.after_swap_limbs(self, a: Int, b: Int, each: Int) -> Place? {
  @places.get(if each == a { b } else if each == b { a } else { each })
}

pub spec fn Hall.after_swap_bones(self, a: BoneId, b: BoneId, each: Int) -> Place? {
  if @places.get(each) == Place.socket(a) { return Place.socket(b) }
  if @places.get(each) == Place.socket(b) { return Place.socket(a) }
  @after_swap_limbs(a, b, each)
}

// Moves a bone, with all that hangs from it.
pub fn Hall.move_limb(edit self, id: BoneId, place: Place) {
  require id < @crate.size
  claim if fails { identical(self, old self) }
  claim @crate == old @crate
  claim succeeds == (old self).can_move_limb(id, place)
  claim if succeeds {
    every each, now in @places { now == (old self).after_move_limb(id, place, each) }
  }

  if @places[id] == place { fail Refusal.nothing_to_do }
  if not can_rest(@crate, @stand_count, @crate[id], place) { fail Refusal.misfit(id, place) }
  if place != :bench and @occupant(place, @crate[id].part) is some(other) {
    fail Refusal.occupied(other)
  }

  @places[id] = place
}

// Puts one bone on the bench. Whatever hung from it comes loose, and goes there too.
pub fn Hall.detach_bone(edit self, id: BoneId) {
  require id < @crate.size
  claim if fails { identical(self, old self) }
  claim @crate == old @crate
  claim succeeds == (old self).can_detach_bone(id)
  claim if succeeds {
    every each, now in @places { now == (old self).after_detach_bone(id, each) }
  }

  var places = @places.map(place => if place == :socket(id) { Place.bench } else { place })
  places[id] = :bench
  @rearrange(places)
}

// Exchanges two bones, each with all that hangs from it.
pub fn Hall.swap_limbs(edit self, a: BoneId, b: BoneId) {
  require a < @crate.size and b < @crate.size
  claim if fails { identical(self, old self) }
  claim @crate == old @crate
  claim succeeds == (old self).can_swap_limbs(a, b)
  claim if succeeds {
    every each, now in @places { now == (old self).after_swap_limbs(a, b, each) }
  }

  if @crate[a].part != @crate[b].part { fail Refusal.different_parts(a, b) }
  var places = copy @places
  places.swap(a, b)
  @rearrange(places)
}

// Exchanges two bones, and leaves what hung from them on the skeletons that it was on.
pub fn Hall.swap_bones(edit self, a: BoneId, b: BoneId) {
  require a < @crate.size and b < @crate.size
  claim if fails { identical(self, old self) }
  claim @crate == old @crate
  claim succeeds == (old self).can_swap_bones(a, b)
  claim if succeeds {
    every each, now in @places { now == (old self).after_swap_bones(a, b, each) }
  }

  // The two change skeletons, and no other bone does.
  claim if succeeds {
    every each in 0..@crate.size {
      @stand_under(each)
        == (old self).stand_under(if each == a { b } else if each == b { a } else { each })
    }
  }

  if @crate[a].part != @crate[b].part { fail Refusal.different_parts(a, b) }
  var places = @places.map(place => match place {
    :socket(holder) if holder == a => Place.socket(b)
    :socket(holder) if holder == b => Place.socket(a)
    else => place
  })

  places.swap(a, b)
  @rearrange(places)
}

// Makes a move that changes several joints, if all of them fit.
fn Hall.rearrange(edit self, take places: List<Place>) {
  proved require is_uncrowded(@crate, places)

  if places == @places { fail Refusal.nothing_to_do }
  for id, place in places {
    if not can_rest(@crate, @stand_count, @crate[id], place) { fail Refusal.misfit(id, place) }
  }

  @places = places
}
