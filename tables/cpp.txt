# C++'s standard library. A name has a line for each way that compilers spell its defaults.
std::basic_string<C, Traits = std::char_traits<C>, A = std::allocator<C>>
std::basic_string_view<C, Traits = std::char_traits<C>>
std::basic_istream<C, Traits = std::char_traits<C>>
std::basic_ostream<C, Traits = std::char_traits<C>>
std::basic_iostream<C, Traits = std::char_traits<C>>
std::basic_ifstream<C, Traits = std::char_traits<C>>
std::basic_ofstream<C, Traits = std::char_traits<C>>
std::vector<T, A = std::allocator<T>>
std::deque<T, A = std::allocator<T>>
std::list<T, A = std::allocator<T>>
std::forward_list<T, A = std::allocator<T>>
std::set<K, Order = std::less<K>, A = std::allocator<K>>
std::multiset<K, Order = std::less<K>, A = std::allocator<K>>
std::map<K, V, Order = std::less<K>, A = std::allocator<std::pair<const K, V>>>
std::map<K, V, Order = std::less<K>, A = std::allocator<std::pair<K const, V>>>
std::multimap<K, V, Order = std::less<K>, A = std::allocator<std::pair<const K, V>>>
std::multimap<K, V, Order = std::less<K>, A = std::allocator<std::pair<K const, V>>>
std::unordered_set<K, H = std::hash<K>, E = std::equal_to<K>, A = std::allocator<K>>
std::unordered_multiset<K, H = std::hash<K>, E = std::equal_to<K>, A = std::allocator<K>>
std::unordered_map<K, V, H = std::hash<K>, E = std::equal_to<K>, A = std::allocator<std::pair<const K, V>>>
std::unordered_map<K, V, H = std::hash<K>, E = std::equal_to<K>, A = std::allocator<std::pair<K const, V>>>
std::unordered_multimap<K, V, H = std::hash<K>, E = std::equal_to<K>, A = std::allocator<std::pair<const K, V>>>
std::unordered_multimap<K, V, H = std::hash<K>, E = std::equal_to<K>, A = std::allocator<std::pair<K const, V>>>
std::stack<T, C = std::deque<T>>
std::stack<T, C = std::deque<T, std::allocator<T>>>
std::queue<T, C = std::deque<T>>
std::queue<T, C = std::deque<T, std::allocator<T>>>
std::priority_queue<T, C = std::vector<T>, Order = std::less<T>>
std::priority_queue<T, C = std::vector<T, std::allocator<T>>, Order = std::less<T>>
std::unique_ptr<T, D = std::default_delete<T>>

# libstdc++'s inline namespace
std::__cxx11::basic_string<C, Traits = std::char_traits<C>, A = std::allocator<C>>
std::__cxx11::basic_stringstream<C, Traits = std::char_traits<C>, A = std::allocator<C>>
std::__cxx11::basic_ostringstream<C, Traits = std::char_traits<C>, A = std::allocator<C>>
std::__cxx11::list<T, A = std::allocator<T>>

# libc++'s inline namespace
std::__1::basic_string<C, Traits = std::__1::char_traits<C>, A = std::__1::allocator<C>>
std::__1::basic_string_view<C, Traits = std::__1::char_traits<C>>
std::__1::basic_istream<C, Traits = std::__1::char_traits<C>>
std::__1::basic_ostream<C, Traits = std::__1::char_traits<C>>
std::__1::basic_iostream<C, Traits = std::__1::char_traits<C>>
std::__1::basic_ifstream<C, Traits = std::__1::char_traits<C>>
std::__1::basic_ofstream<C, Traits = std::__1::char_traits<C>>
std::__1::vector<T, A = std::__1::allocator<T>>
std::__1::deque<T, A = std::__1::allocator<T>>
std::__1::list<T, A = std::__1::allocator<T>>
std::__1::forward_list<T, A = std::__1::allocator<T>>
std::__1::set<K, Order = std::__1::less<K>, A = std::__1::allocator<K>>
std::__1::multiset<K, Order = std::__1::less<K>, A = std::__1::allocator<K>>
std::__1::map<K, V, Order = std::__1::less<K>, A = std::__1::allocator<std::__1::pair<const K, V>>>
std::__1::map<K, V, Order = std::__1::less<K>, A = std::__1::allocator<std::__1::pair<K const, V>>>
std::__1::multimap<K, V, Order = std::__1::less<K>, A = std::__1::allocator<std::__1::pair<const K, V>>>
std::__1::multimap<K, V, Order = std::__1::less<K>, A = std::__1::allocator<std::__1::pair<K const, V>>>
std::__1::unordered_set<K, H = std::__1::hash<K>, E = std::__1::equal_to<K>, A = std::__1::allocator<K>>
std::__1::unordered_multiset<K, H = std::__1::hash<K>, E = std::__1::equal_to<K>, A = std::__1::allocator<K>>
std::__1::unordered_map<K, V, H = std::__1::hash<K>, E = std::__1::equal_to<K>, A = std::__1::allocator<std::__1::pair<const K, V>>>
std::__1::unordered_map<K, V, H = std::__1::hash<K>, E = std::__1::equal_to<K>, A = std::__1::allocator<std::__1::pair<K const, V>>>
std::__1::unordered_multimap<K, V, H = std::__1::hash<K>, E = std::__1::equal_to<K>, A = std::__1::allocator<std::__1::pair<const K, V>>>
std::__1::unordered_multimap<K, V, H = std::__1::hash<K>, E = std::__1::equal_to<K>, A = std::__1::allocator<std::__1::pair<K const, V>>>
std::__1::stack<T, C = std::__1::deque<T>>
std::__1::stack<T, C = std::__1::deque<T, std::__1::allocator<T>>>
std::__1::queue<T, C = std::__1::deque<T>>
std::__1::queue<T, C = std::__1::deque<T, std::__1::allocator<T>>>
std::__1::priority_queue<T, C = std::__1::vector<T>, Order = std::__1::less<T>>
std::__1::priority_queue<T, C = std::__1::vector<T, std::__1::allocator<T>>, Order = std::__1::less<T>>
std::__1::unique_ptr<T, D = std::__1::default_delete<T>>
