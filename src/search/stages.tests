import ./work { default_work_limit }

expect limits.is_sorted() and limits.has(default_work_limit) and limits.has(10 * default_work_limit)
