# Rust's standard library, with short names and with full paths.
Vec<T, A = Global>
Vec<T, A = std::alloc::Global>
VecDeque<T, A = Global>
VecDeque<T, A = std::alloc::Global>
Box<T, A = Global>
Box<T, A = std::alloc::Global>
Rc<T, A = Global>
Rc<T, A = std::alloc::Global>
Arc<T, A = Global>
Arc<T, A = std::alloc::Global>
BTreeSet<T, A = Global>
BTreeSet<T, A = std::alloc::Global>
BinaryHeap<T, A = Global>
BinaryHeap<T, A = std::alloc::Global>
std::vec::Vec<T, A = std::alloc::Global>
std::boxed::Box<T, A = std::alloc::Global>
BTreeMap<K, V, A = Global>
HashMap<K, V, S = RandomState>
HashSet<T, S = RandomState>
std::collections::HashMap<K, V, S = std::hash::RandomState>
std::collections::HashSet<T, S = std::hash::RandomState>
