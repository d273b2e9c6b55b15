// The rule on bloom: form VI isn't named in an image that could be form V without it, given
// references that are off. Bloom rejects a batch, and a lab's errors are the same in every run, so
// none is too unlikely.
import ./evidence { FittedImage, Trace }
import ./leeway

// The rule goes by these names alone, as README.md tells those who write references.
const tempered_form = "V"
const bloom_form = "VI"

// Whether the rule keeps this pattern from being named.
pub fn withholds(image: FittedImage, index: Size, trace: Trace) -> Bool {
  FittedImage { references, undoubted: model, search, .. } = image
  if references[index].name != bloom_form { return false }
  tempered = references.find_where(pattern => pattern.name == tempered_form) else return false

  // The rest takes long to find out, and only matters if the form would be named.
  need = trace.need else return false
  if not ([trace.main] + trace.required).all(sight => sight.stands_out(search)) { return false }

  // A twin of VI's would just take its place. Every other form stays, since one that's too faint to
  // name could be what makes V look like bloom.
  main = model.patterns[index].main
  bloom_and_twins = image.clusters[need.cluster].patterns.filter(other => {
    other != tempered and model.patterns[other].main.q.is_near(main.q, main.width)
  })

  with_bloom = leeway.least_misfit(model, references, [])
  without_bloom = leeway.least_misfit(model, references, bloom_and_twins)
  without_bloom - with_bloom <= search.signal_to_noise * search.signal_to_noise
}
