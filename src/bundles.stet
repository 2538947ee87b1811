// A list that only grows, and is cheap to copy.

const bundle_size = 256

// All but the latest few items are in bundles, so a copy has few parts to count.
pub type Bundles<T: Copy + Owned> { full: List<Frozen<List<T>>> = [], latest: List<T> = [] }

pub fn new<T: Copy + Owned>() -> Bundles<T> { Bundles {} }

pub fn Bundles.count(self) -> Int { @full.size * bundle_size + @latest.size }

pub fn Bundles.push(edit self, take item: T) {
  @latest.push(item)
  if @latest.size == bundle_size { @full.push(Frozen.of(replace(edit @latest, []))) }
}

pub fn Bundles.list(self) -> List<T> { @full.flat_map(bundle => copy bundle.value) + @latest }

pub fn Bundles.get(self, index: Size) -> T? {
  bundle = @full.get(index / bundle_size) else return @latest.get(index - @full.size * bundle_size)
  bundle.value[index % bundle_size]
}
