// The plans to start from. In the checkout, each timeout looks generous beside the usual time, as
// they do in most real systems.
import ./calls { Call, CallTree }
import ./health { Health }
import ./plan { Plan }

pub table Incident | service: Str  | health: Health | lesson: Str {
  storm            | "Fraud"       | :slow(20)      | "Retries multiply"
  extra            | "Suggestions" | :hung          | "An optional call sinks the page"
  rescue           | "Carriers"    | :slow(10)      | "A fallback saves the sale"
}

pub fn single_call() -> Plan {
  Plan { deadline: 2000, tree: leaf(Call { name: "Page", service: "Frontend", timeout: 2000 }) }
}

// It starts in the middle of an incident, so that the first screen has something to show.
pub fn checkout() -> Plan {
  var plan = Plan { deadline: 4000, tree: page() }
  plan.tree.number_calls()
  plan.set_health("Fraud", :slow(20))
  plan
}

fn page() -> CallTree {
  branch(
    Call {
      name: "Checkout page",
      service: "Storefront",
      work: 10,
      timeout: 1000,
      retries: 1,
      pause: 100,
    },
    [
      leaf(Call {
        name: "Check session",
        service: "Identity",
        work: 12,
        timeout: 100,
        retries: 1,
        pause: 10,
      }),
      basket(),
      pricing(),
      order(),
      extras(),
    ],
  )
}

fn basket() -> CallTree {
  branch(Call { name: "Load basket", service: "Basket", work: 8, timeout: 250, order: :parallel }, [
    leaf(Call { name: "Read items", service: "Basket store", work: 10, timeout: 80, retries: 2 }),
    leaf(Call { name: "Look up listings", service: "Catalog", work: 20, timeout: 100, retries: 1 }),
    leaf(Call {
      name: "Seller ratings",
      service: "Sellers",
      work: 25,
      timeout: 120,
      need: :optional,
    }),
  ])
}

fn pricing() -> CallTree {
  branch(
    Call { name: "Price the order", service: "Pricing", work: 10, timeout: 400, order: :parallel },
    [
      leaf(Call { name: "Live prices", service: "Catalog", work: 20, timeout: 100, retries: 1 }),
      leaf(Call {
        name: "Apply coupons",
        service: "Promotions",
        work: 30,
        timeout: 150,
        need: :optional,
      }),
      branch(
        Call {
          name: "Quote shipping",
          service: "Shipping",
          work: 10,
          timeout: 200,
          need: :fallback,
          fallback_name: "flat-rate shipping",
          fallback_work: 15,
        },
        [
          leaf(Call { name: "Find warehouses", service: "Sellers", work: 15, timeout: 80 }),
          leaf(Call {
            name: "Carrier rates",
            service: "Carriers",
            work: 50,
            timeout: 250,
            retries: 1,
            pause: 20,
          }),
        ],
      ),
      leaf(Call { name: "Work out tax", service: "Tax", work: 25, timeout: 150, retries: 1 }),
    ],
  )
}

fn order() -> CallTree {
  branch(
    Call {
      name: "Place the order",
      service: "Orders",
      work: 15,
      timeout: 500,
      retries: 1,
      pause: 50,
    },
    [
      leaf(Call { name: "Reserve stock", service: "Inventory", work: 20, timeout: 100 }),
      branch(
        Call {
          name: "Take payment",
          service: "Payments",
          work: 10,
          timeout: 300,
          retries: 1,
          pause: 25,
        },
        [
          leaf(Call {
            name: "Score risk",
            service: "Fraud",
            work: 30,
            timeout: 150,
            retries: 2,
            pause: 20,
            backoff: :doubling,
          }),
          leaf(Call { name: "Authorize card", service: "Card network", work: 80, timeout: 250 }),
        ],
      ),
      leaf(Call { name: "Save order", service: "Order store", work: 12, timeout: 80 }),
    ],
  )
}

fn extras() -> CallTree {
  branch(
    Call {
      name: "Finish the page",
      service: "Page builder",
      work: 6,
      timeout: 900,
      order: :parallel,
    },
    [
      branch(
        Call {
          name: "Suggest items",
          service: "Suggestions",
          work: 20,
          timeout: 400,
          retries: 1,
          need: :optional,
        },
        [leaf(Call { name: "Look up suggestions", service: "Catalog", work: 15, timeout: 100 })],
      ),
      leaf(Call {
        name: "Points earned",
        service: "Loyalty",
        work: 18,
        timeout: 120,
        need: :fallback,
        fallback_name: "an estimate",
        fallback_work: 2,
      }),
      leaf(Call {
        name: "Queue receipt",
        service: "Mailer",
        work: 8,
        timeout: 100,
        retries: 2,
        pause: 10,
        need: :optional,
      }),
    ],
  )
}

fn leaf(call: Call) -> CallTree { CallTree { call } }
fn branch(call: Call, children: List<CallTree>) -> CallTree { CallTree { call, children } }
